// What went on air last week, which the new week goes on from.
import ./songs { artist_key }
import ./sound_codes { Codebook, Sound }

// One slot of last week's log, as it's written there. Staff may have filled it by hand, so it isn't
// a Song, and any of its cells may be blank.
pub type Row {
  pub readonly category: Text,
  pub readonly song_id: Text,
  pub readonly artist: Text,
  pub readonly artist_key: Text,
  pub readonly sound_code: Text,
  pub readonly sound: Sound?,  // none if the code is blank, or counts as blank
}
  // The artist that's compared is the one that's named.
  claim @artist_key == artist_key(@artist)

pub fn Row.new(
  category: Str,
  song_id: Str,
  artist: Str,
  sound_code: Str,
  codebook: Codebook,
) -> Row {
  claim result.category == category
    and result.song_id == song_id
    and result.artist == artist
    and result.sound_code == sound_code
    and result.is_coded_by(codebook)

  // An empty slot has no sound, even at a station that has defined "" as a code.
  sound = if sound_code.is_empty() { none } else { codebook.read(sound_code) }
  Row { category, song_id, artist, artist_key: artist_key(artist), sound_code, sound }
}

// Its sound is the one that the station defines for its code today, if there is one.
pub spec fn Row.is_coded_by(self, codebook: Codebook) -> Bool {
  if @sound_code == "" { @sound is none } else { @sound == codebook.sounds.get(@sound_code) }
}

// The rows are in on-air order. With no rows, the new week starts afresh.
pub type LastWeek {
  pub readonly rows: List<Row>,
  last_plays: Map<Text, Size>,  // the position of each song's last row, by id
}
  claim are_last_plays(@last_plays, @rows)

// It's frozen since the search copies its log.
pub fn LastWeek.new(take rows: List<Row>) -> Frozen<LastWeek> {
  claim result.rows == rows

  var last_plays = Map<Text, Size>()
  for at, row in rows {
    if not row.song_id.is_empty() { last_plays[row.song_id] = at }
  }

  Frozen.of(LastWeek { rows, last_plays })
}

// Puts a category's ids in the order that its rotation starts in. The songs that weren't played go
// first, from just after the bookmark, and then the others by their last play.
pub fn LastWeek.starting_order(self, category: Str, ids: [Text]) -> List<Text> {
  claim is_permutation(result, ids) and @is_longest_rested_first(result)
  claim if @rows.is_empty() { result == ids }

  // The songs that weren't played go by their numbers. Ties keep the server's order, wrapping round
  // from the last bookmark.
  claim every behind in 0..result.size {
    every ahead in 0..behind {
      if not @last_plays.has(result[behind]) {
        @is_numbered_before(
          category,
          ids,
          wrapped_after(@bookmark(category, ids), ids),
          result[ahead],
          result[behind],
        )
      }
    }
  }

  start = if @bookmark(category, ids) is some(at) { at + 1 } else { 0 }

  // The sort is stable, so it leaves the songs that weren't played in this order.
  (ids[start..] + ids[..start]).sorted_by(id => @last_plays.get(id) else -1)
}

// Returns the position in `ids` of the song in the category's last row that has one of them.
fn LastWeek.bookmark(self, category: Str, ids: [Text]) -> Int? {
  claim match result {
    some(at) => 0 <= at < ids.size and any last in 0..@rows.size {
      @rows[last].song_id == ids[at]
        and @rows[last].plays_one_of(category, ids)
        and every later in last + 1..@rows.size { not @rows[later].plays_one_of(category, ids) }
    }
    none => every row in @rows { not row.plays_one_of(category, ids) }
  }

  played = Set.of(ids.filter(id => @last_plays.has(id)))
  row = try @rows.last_where(row => row.category == category and played.has(row.song_id))
  ids.find(row.song_id)
}

// ## The rotations, as the claims state them

spec fn Row.plays(self, id: Str) -> Bool { id != "" and @song_id == id }

spec fn Row.plays_one_of(self, category: Str, ids: [Text]) -> Bool {
  @category == category and @song_id != "" and ids.has(@song_id)
}

spec fn wrapped_after(bookmark: Int?, ids: [Text]) -> [Text] {
  if bookmark is some(at) and 0 <= at < ids.size { ids[at + 1..] + ids[..at + 1] } else { ids }
}

// The song is in the category's last row with some code, of the rows whose songs it still lists.
spec fn LastWeek.is_bookmark(self, category: Str, ids: [Text], id: Str) -> Bool {
  any last, row in @rows {
    row.song_id == id and row.plays_one_of(category, ids) and every later in last + 1..@rows.size {
      if @rows[later].plays_one_of(category, ids) { @rows[later].sound_code != row.sound_code }
    }
  }
}

// Counts the songs that weren't played, from just after the nearest bookmark down to `order[at]`.
spec fn LastWeek.number_at(self, category: Str, ids: [Text], order: [Text], at: Int) -> Int {
  decreases at + 1

  id = order.get(at) else return 0
  if @is_bookmark(category, ids, id) { return 0 }
  @number_at(category, ids, order, at - 1) + if @last_plays.has(id) { 0 } else { 1 }
}

// One song has a lower number than the other, or has the same and is earlier in `order`.
spec fn LastWeek.is_numbered_before(
  self,
  category: Str,
  ids: [Text],
  order: [Text],
  one: Str,
  other: Str,
) -> Bool {
  any first in 0..order.size {
    order[first] == one and any second in 0..order.size {
      lead = @number_at(category, ids, order, second) - @number_at(category, ids, order, first)
      order[second] == other and (lead > 0 or lead == 0 and first < second)
    }
  }
}

spec fn are_last_plays(last_plays: Map<Text, Size>, rows: [Row]) -> Bool {
  (every id, at in last_plays { at < rows.size and rows[at].plays(id) }) and every at, row in rows {
    if row.song_id != "" { last_plays.get(row.song_id) is some(last) and at <= last }
  }
}

// Whenever a song was played, each song that's behind it was played too, and no sooner. So one that
// wasn't played is ahead of all that were.
pub spec fn LastWeek.is_longest_rested_first(self, ids: [Text]) -> Bool {
  every behind in 0..ids.size {
    every ahead in 0..behind {
      every at, row in @rows {
        if row.plays(ids[ahead]) {
          any later in at..@rows.size { @rows[later].plays(ids[behind]) }
        }
      }
    }
  }
}
