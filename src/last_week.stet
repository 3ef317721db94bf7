// What went on air last week, which the new week goes on from.
import ./songs { artist_key }
import ./sound_codes { Codebook, Sound }

// One slot of last week's log, as it's written there. Staff may have filled it by hand, so it isn't
// a Song, and any of its cells may be blank.
pub type Row {
  pub readonly category: Text,
  pub readonly song_id: Text,
  pub readonly artist: Text,
  pub readonly artist_key: Text,
  pub readonly sound_code: Text,
  pub readonly sound: Sound?,  // none if the code is blank, or counts as blank
}
  // The artist that's compared is the one that's named.
  claim @artist_key == artist_key(@artist)

pub fn Row.new(
  category: Str,
  song_id: Str,
  artist: Str,
  sound_code: Str,
  codebook: Codebook,
) -> Row {
  claim result.category == category
    and result.song_id == song_id
    and result.artist == artist
    and result.sound_code == sound_code
    and result.is_coded_by(codebook)

  // An empty slot has no sound, even at a station that has defined "" as a code.
  sound = if sound_code.is_empty() { none } else { codebook.read(sound_code) }
  Row { category, song_id, artist, artist_key: artist_key(artist), sound_code, sound }
}

// Its sound is the one that the station defines for its code today, if there is one.
pub spec fn Row.is_coded_by(self, codebook: Codebook) -> Bool {
  if @sound_code == "" { @sound is none } else { @sound == codebook.sounds.get(@sound_code) }
}

// The rows are in on-air order. With no rows, the new week starts afresh.
pub type LastWeek { pub readonly rows: List<Row> }

// It's frozen since the search copies its log.
pub fn LastWeek.new(take rows: List<Row>) -> Frozen<LastWeek> {
  claim result.rows == rows

  Frozen.of(LastWeek { rows })
}
