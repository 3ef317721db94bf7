// What went on air last week, which the new week goes on from.
import ./songs { artist_key }
import ./sound_codes { Codebook, Sound }

// One slot of last week's log, as it's written there. Staff may have filled it by hand, so it isn't
// a Song, and any of its cells may be blank.
pub type Row {
  pub readonly category: Text,
  pub readonly song_id: Text,
  pub readonly artist: Text,
  pub readonly artist_key: Text,
  pub readonly sound_code: Text,
  pub readonly sound: Sound?,  // none if the code is blank, or counts as blank
}
  // The artist that's compared is the one that's named.
  claim @artist_key == artist_key(@artist)

pub fn Row.new(
  category: Str,
  song_id: Str,
  artist: Str,
  sound_code: Str,
  codebook: Codebook,
) -> Row {
  claim result.category == category
    and result.song_id == song_id
    and result.artist == artist
    and result.sound_code == sound_code
    and result.is_coded_by(codebook)

  // An empty slot has no sound, even at a station that has defined "" as a code.
  sound = if sound_code.is_empty() { none } else { codebook.read(sound_code) }
  Row { category, song_id, artist, artist_key: artist_key(artist), sound_code, sound }
}

// Its sound is the one that the station defines for its code today, if there is one.
pub spec fn Row.is_coded_by(self, codebook: Codebook) -> Bool {
  if @sound_code == "" { @sound is none } else { @sound == codebook.sounds.get(@sound_code) }
}

// The rows are in on-air order. With no rows, the new week starts afresh.
pub type LastWeek {
  pub readonly rows: List<Row>,
  last_plays: Map<Text, Size>,  // the position of each song's last row, by id
}
  claim are_last_plays(@last_plays, @rows)

// It's frozen since the search copies its log.
pub fn LastWeek.new(take rows: List<Row>) -> Frozen<LastWeek> {
  claim result.rows == rows

  var last_plays = Map<Text, Size>()
  for at, row in rows {
    if not row.song_id.is_empty() { last_plays[row.song_id] = at }
  }

  Frozen.of(LastWeek { rows, last_plays })
}

// Puts a category's ids in the order that its rotation starts in. The songs that weren't played go
// first, by how far down the list each is from a bookmark, and then the others by their last play.
pub fn LastWeek.starting_order(self, category: Str, ids: [Text]) -> List<Text> {
  claim is_permutation(result, ids) and @is_longest_rested_first(result)
  claim if @rows.is_empty() { result == ids }

  // Ties keep the server's order, wrapping round from the last bookmark.
  claim @follows_numbers(result, category, wrapped_after(@last_bookmark(category, ids), ids))

  bookmarks = @bookmarks(category, ids)
  start = match bookmarks.first() {
    some(latest) => 1 + (ids.find(latest) else panic("a bookmark is a song that's listed"))
    none => 0
  }

  wrapped = ids[start..] + ids[..start]
  prove every id: Text { wrapped.has(id) == ids.has(id) }

  @in_turn_order(category, wrapped, bookmarks)
}

// Returns the ids of the category's bookmarks, starting with the one that was played last. Each
// sound code has one, so that a code whose songs are often passed over keeps its place.
fn LastWeek.bookmarks(self, category: Str, ids: [Text]) -> List<Text> {
  claim @are_bookmarks(result, category, ids)
  claim result.first() == @last_row(category, ids)?.song_id

  played = Set.of(ids.filter(id => @last_plays.has(id)))
  var bookmarks = List<Text>(), codes = Set<Text>()
  for at, row in reverse @rows {
    invariant every code: Text {
      codes.has(code) == any later in at..@rows.size {
        @rows[later].plays_one_of(category, ids) and @rows[later].sound_code == code
      }
    }

    invariant every id: Text {
      bookmarks.has(id) == any last in at..@rows.size {
        @rows[last].song_id == id and @is_last_of_its_code(last, category, ids)
      }
    }

    if row.category == category and played.has(row.song_id) and not codes.has(row.sound_code) {
      codes.add(row.sound_code)
      bookmarks.push(row.song_id)
    }
  }

  bookmarks
}

// Sorts the ids by their last plays and then by their numbers, and leaves ties as they are.
fn LastWeek.in_turn_order(self, category: Str, ids: [Text], bookmarks: [Text]) -> List<Text> {
  proved require @are_bookmarks(bookmarks, category, ids) and is_wrapped(ids, bookmarks)
  claim is_permutation(result, ids)
  claim @is_longest_rested_first(result)
  claim if @rows.is_empty() { result == ids }
  claim @follows_numbers(result, category, ids)

  numbers = @numbers(category, ids, bookmarks)
  var places = List.filled_by(ids.size, at => at)
  spec unsorted = places
  prove unsorted.map(at => ids[at]) == ids
  places.sort_by(at => (@last_plays.get(ids[at]) else -1, numbers[at]))
  proof permutation_map(places, unsorted, at => ids[at])
  prove if @rows.is_empty() { places == unsorted } by {
    prove every at in 0..ids.size { not @last_plays.has(ids[at]) }
    prove every at in 1..ids.size { numbers[at - 1] < numbers[at] }
  }

  prove every behind in 0..places.size {
    every ahead in 0..behind {
      (first, second) = (places[ahead], places[behind])
      (@last_plays.get(ids[first]) else -1) <= (@last_plays.get(ids[second]) else -1)
        and if not @last_plays.has(ids[second]) {
          numbers[first] < numbers[second] or numbers[first] == numbers[second] and first < second
        }
    }
  }

  places.map(at => ids[at])
}

// Numbers the songs that weren't played, going down `ids` and starting again after each bookmark.
// The count doesn't wrap round, so the list has to be turned to end at a bookmark, if it has any.
fn LastWeek.numbers(self, category: Str, ids: [Text], bookmarks: [Text]) -> List<Int> {
  proved require @are_bookmarks(bookmarks, category, ids) and is_wrapped(ids, bookmarks)
  claim result.size == ids.size
  claim every at, number in result { number == @number_at(category, ids, at) }

  marked = Set.of(bookmarks)
  var numbers = List<Int>(), number = 0
  for at, id in ids {
    invariant numbers.size == at and number == @number_at(category, ids, at - 1)

    if marked.has(id) { number = 0 } else if not @last_plays.has(id) { number += 1 }
    numbers.push(number)
  }

  numbers
}

// ## The rotations, as the claims state them

spec fn Row.plays(self, id: Str) -> Bool { id != "" and @song_id == id }

spec fn Row.plays_one_of(self, category: Str, ids: [Text]) -> Bool {
  @category == category and @song_id != "" and ids.has(@song_id)
}

spec fn LastWeek.last_row(self, category: Str, ids: [Text]) -> Row? {
  @rows.last_where(row => row.plays_one_of(category, ids))
}

// The position in `ids` of the song in the category's last row that has one of them.
spec fn LastWeek.last_bookmark(self, category: Str, ids: [Text]) -> Int? {
  ids.find((try @last_row(category, ids)).song_id)
}

spec fn is_wrapped(ids: [Text], bookmarks: [Text]) -> Bool {
  bookmarks.is_empty() or ids.last() is some(last) and bookmarks.has(last)
}

spec fn wrapped_after(bookmark: Int?, ids: [Text]) -> [Text] {
  if bookmark is some(at) and 0 <= at < ids.size { ids[at + 1..] + ids[..at + 1] } else { ids }
}

// The song is in the category's last row with some code, of the rows whose songs it still lists.
spec fn LastWeek.is_bookmark(self, category: Str, ids: [Text], id: Str) -> Bool {
  any last, row in @rows {
    row.song_id == id and @is_last_of_its_code(last, category, ids)
  }
}

spec fn LastWeek.is_last_of_its_code(self, at: Int, category: Str, ids: [Text]) -> Bool {
  @rows.get(at) is some(row)
    and row.plays_one_of(category, ids)
    and every later in at + 1..@rows.size {
      if @rows[later].plays_one_of(category, ids) { @rows[later].sound_code != row.sound_code }
    }
}

spec fn LastWeek.are_bookmarks(self, bookmarks: [Text], category: Str, ids: [Text]) -> Bool {
  every id: Text { bookmarks.has(id) == @is_bookmark(category, ids, id) }
}

// Counts the songs that weren't played, from just after the nearest bookmark down to `ids[at]`.
spec fn LastWeek.number_at(self, category: Str, ids: [Text], at: Int) -> Int {
  decreases at + 1

  id = ids.get(at) else return 0
  if @is_bookmark(category, ids, id) { return 0 }
  @number_at(category, ids, at - 1) + if @last_plays.has(id) { 0 } else { 1 }
}

// In `order`, each song that's ahead of one that wasn't played has a lower number, or has the same
// and is earlier in `ids`.
spec fn LastWeek.follows_numbers(self, order: [Text], category: Str, ids: [Text]) -> Bool {
  every behind in 0..order.size {
    every ahead in 0..behind {
      if not @last_plays.has(order[behind]) {
        any first in 0..ids.size {
          ids[first] == order[ahead] and any second in 0..ids.size {
            lead = @number_at(category, ids, second) - @number_at(category, ids, first)
            ids[second] == order[behind] and (lead > 0 or lead == 0 and first < second)
          }
        }
      }
    }
  }
}

spec fn are_last_plays(last_plays: Map<Text, Size>, rows: [Row]) -> Bool {
  (every id, at in last_plays { at < rows.size and rows[at].plays(id) }) and every at, row in rows {
    if row.song_id != "" { last_plays.get(row.song_id) is some(last) and at <= last }
  }
}

// Whenever a song was played, each song that's behind it was played too, and no sooner. So one that
// wasn't played is ahead of all that were.
pub spec fn LastWeek.is_longest_rested_first(self, ids: [Text]) -> Bool {
  every behind in 0..ids.size {
    every ahead in 0..behind {
      every at, row in @rows {
        if row.plays(ids[ahead]) {
          any later in at..@rows.size { @rows[later].plays(ids[behind]) }
        }
      }
    }
  }
}
