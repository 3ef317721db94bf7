// What went on air last week, which the new week goes on from.
import ./songs { artist_key }
import ./sound_codes { Codebook, Sound }

// One slot of last week's log, as it's written there. Staff may have filled it by hand, so it isn't
// a Song, and any of its cells may be blank.
pub type Row {
  pub readonly category: Text,
  pub readonly song_id: Text,
  pub readonly artist: Text,
  pub readonly artist_key: Text,
  pub readonly sound_code: Text,
  pub readonly sound: Sound?,  // none if the code is blank, or counts as blank
}
  // The artist that's compared is the one that's named.
  claim @artist_key == artist_key(@artist)

pub fn Row.new(
  category: Str,
  song_id: Str,
  artist: Str,
  sound_code: Str,
  codebook: Codebook,
) -> Row {
  claim result.category == category
    and result.song_id == song_id
    and result.artist == artist
    and result.sound_code == sound_code
    and result.is_coded_by(codebook)

  // An empty slot has no sound, even at a station that has defined "" as a code.
  sound = if sound_code.is_empty() { none } else { codebook.read(sound_code) }
  Row { category, song_id, artist, artist_key: artist_key(artist), sound_code, sound }
}

// Its sound is the one that the station defines for its code today, if there is one.
pub spec fn Row.is_coded_by(self, codebook: Codebook) -> Bool {
  if @sound_code == "" { @sound is none } else { @sound == codebook.sounds.get(@sound_code) }
}

// The rows are in on-air order. With no rows, the new week starts afresh.
pub type LastWeek {
  pub readonly rows: List<Row>,
  last_plays: Map<Text, Size>,  // the position of each song's last row, by id
}

// It's frozen since the search copies its log.
pub fn LastWeek.new(take rows: List<Row>) -> Frozen<LastWeek> {
  claim result.rows == rows

  var last_plays = Map<Text, Size>()
  for at, row in rows {
    if not row.song_id.is_empty() { last_plays[row.song_id] = at }
  }

  Frozen.of(LastWeek { rows, last_plays })
}

// Puts a category's ids in the order that its rotation starts in. The songs that weren't played go
// first, from just after the bookmark, and then the others by their last play.
pub fn LastWeek.starting_order(self, category: Str, ids: [Text]) -> List<Text> {
  start = if @bookmark(category, ids) is some(at) { at + 1 } else { 0 }

  // The sort is stable, so it leaves the songs that weren't played in this order.
  (ids[start..] + ids[..start]).sorted_by(id => @last_plays.get(id) else -1)
}

// Returns the position in `ids` of the song in the category's last row that has one of them.
fn LastWeek.bookmark(self, category: Str, ids: [Text]) -> Int? {
  played = Set.of(ids.filter(id => @last_plays.has(id)))
  row = try @rows.last_where(row => row.category == category and played.has(row.song_id))
  ids.find(row.song_id)
}
