// Reads the record that the library server sent for a song.
import json { Json, RawJson }
import ./skip_reason { Flaw, SkipReason }
import ./songs { Song, artist_key }
import ./sound_codes { Codebook }

// Any JSON value fits these, so a bad field is told from a reply that can't be read. A field is
// only none if it's left out.
pub data Metadata is Json { title: RawJson?, artist: RawJson?, sound_code: RawJson? }

// Returns true if it has none of the three fields, and so isn't a record at all.
pub fn Metadata.is_empty(self) -> Bool {
  self is Metadata { title: none, artist: none, sound_code: none }
}

// Makes the song that the record describes, or fails with the reason to skip it.
pub fn Metadata.song(self, id: Str, codebook: Codebook) -> Song {
  proved require has_fields(self)
  claim if succeeds { result.id == id and result.is_coded_by(codebook) }
  claim if succeeds { is_record_of(self, result) and has_artist(self) }
  claim if fails SkipReason(reason) { is_true_of(reason, self, codebook) }

  if is_null(@title) and is_null(@artist) and is_null(@sound_code) {
    fail SkipReason.bad_record(:all_null)
  }

  // A record may be bad whatever else it lacks, so every field is read first.
  title = read_field(@title, :title) else ""
  named_artist = read_field(@artist, :artist)
  given_code = read_field(@sound_code, :sound_code)

  artist = named_artist else fail SkipReason.no_artist
  if artist_key(artist).is_empty() { fail SkipReason.no_artist }

  code = given_code else fail SkipReason.no_sound_code
  Song(id, title, artist, sound_code: code, codebook)
    else fail SkipReason.undefined_sound_code(code)
}

fn is_null(field: RawJson?) -> Bool { field is some(value) and value.text() == "null" }

// Returns none if the field is null or left out. Nothing is converted, so a number isn't text.
fn read_field(field: RawJson?, flaw: Flaw) -> Text? {
  value = try field
  if is_null(field) { return none }
  json.unquote(value.text()) else fail SkipReason.bad_record(flaw)
}

// ## A song's record, as the claims state it

spec fn text_of(field: RawJson?) -> Text? { json.unquote((try field).text()) }

// The record is good, and the song has its title, its artist and its sound code.
pub spec fn is_record_of(sent: Metadata, song: Song) -> Bool {
  not is_bad(sent)
    and text_of(sent.artist) == song.artist
    and text_of(sent.sound_code) == song.sound_code
    and (text_of(sent.title) else "") == song.title
}

spec fn is_wrong(field: RawJson?) -> Bool {
  field is some(value) and value.text() != "null" and text_of(field) is none
}

pub spec fn has_fields(sent: Metadata) -> Bool {
  sent.title is not none or sent.artist is not none or sent.sound_code is not none
}

pub spec fn has_artist(sent: Metadata) -> Bool {
  text_of(sent.artist) is some(artist) and not artist_key(artist).is_empty()
}

// If several fields aren't text, only the first is the flaw.
spec fn has_flaw(sent: Metadata, flaw: Flaw) -> Bool {
  match flaw {
    :title => is_wrong(sent.title)
    :artist => is_wrong(sent.artist) and not is_wrong(sent.title)
    :sound_code =>
      is_wrong(sent.sound_code) and not is_wrong(sent.title) and not is_wrong(sent.artist)
    :all_null => [sent.title, sent.artist, sent.sound_code].all(field => field?.text() == "null")
  }
}

pub spec fn is_bad(sent: Metadata) -> Bool {
  has_flaw(sent, :title)
    or has_flaw(sent, :artist)
    or has_flaw(sent, :sound_code)
    or has_flaw(sent, :all_null)
}

pub spec fn is_true_of(reason: SkipReason, sent: Metadata, codebook: Codebook) -> Bool {
  code = text_of(sent.sound_code)
  match reason {
    :unusable_id | :not_found | :refused | :not_utf8 => false
    :bad_record(flaw) => has_flaw(sent, flaw)
    :no_artist => has_fields(sent) and not is_bad(sent) and not has_artist(sent)
    :no_sound_code => not is_bad(sent) and has_artist(sent) and code is none
    :undefined_sound_code(given) =>
      not is_bad(sent) and has_artist(sent) and code == given and not codebook.sounds.has(given)
  }
}
