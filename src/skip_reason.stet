// Why a song can't be used. It's skipped, and the run goes on without it.

pub type SkipReason =
  | unusable_id
  | not_found
  | refused
  | not_utf8
  | bad_record(Flaw)
  | no_artist
  | no_sound_code
  | undefined_sound_code(Text)

// The first field of a record that isn't text, or that all three are null.
pub type Flaw = title | artist | sound_code | all_null
