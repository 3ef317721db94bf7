import ./samples { sample_codes }

fn row_of(category: Str, id: Str, code: Str = "") -> Row {
  Row(category, id, "", code, sample_codes)
}

// Gold lists a to e. Each word is a row's id, which is in gold unless it's written as "hits:c". Its
// code is blank unless it's written as "c/fm".
fn gold_order(plays: Str) -> Text {
  rows = plays.words().map(play => {
    (song, code) = play.cut('/')
    match song.cut(':') {
      (category, some(id)) => row_of(category, id, code else "")
      (id, none) => row_of("gold", id, code else "")
    }
  })

  LastWeek(rows).starting_order("gold", ["a", "b", "c", "d", "e"]).join(" ")
}

test gold_order {
  ""            => "a b c d e"
  "c d"         => "e a b c d"
  "c d z"       => "e a b c d"
  "d b"         => "c e a d b"
  "e"           => "a b c d e"
  "e d c b a d" => "e c b a d"
  "hits:c"      => "a b d e c"
  "b d hits:b"  => "e a c d b"
}

test "each code has its own bookmark, as it's written" {
  (plays, order) = each(
    ("a/fm c/fm", "d e b a c"),
    ("a/fm c/sm", "d b e a c"),
    ("a c/sm", "d b e a c"),
    ("a/X c/Y", "d b e a c"),
    ("a/fm c/sm z/fm", "d b e a c"),
    ("hits:a/fm c/sm", "d e b a c"),
    ("a/fm hits:e/fm b/sm", "c d a e b"),
  )
  expect gold_order(plays) == order
}

test "a row with no id is no song, even if the server lists an empty id" {
  week = LastWeek([row_of("gold", "b"), row_of("gold", "")])
  expect week.starting_order("gold", ["", "a", "b", "c"]) == ["c", "", "a", "b"]
}

test "an empty slot has no sound, even if the station defines an empty code" {
  codebook = Codebook(["f"], ["m"], Map.of_pairs([("", Sound { tempo: "f", voice: "m" })]))
  expect Row("gold", "", "", "", codebook).sound is none
}

type SmallId = a | b | c | d | e | f | g | h
type SmallCategory = gold | hits

table SmallCode | text: Str {
  fast          | "fm"
  slow          | "sm"
  blank         | ""
  space         | " "
  undefined     | "FM"
}

data Play { category: SmallCategory, id: SmallId, code: SmallCode }

// Works out the order that README.md gives under "Going on from last week", one song at a time. It
// shares no code with the program.
fn plain_order(plays: [Play], listed: [SmallId]) -> List<SmallId> {
  var start = 0, bookmarks = Map<SmallCode, SmallId>()
  for play in plays {
    if play.category is :gold and listed.find(play.id) is some(at) {
      start = at + 1
      bookmarks[play.code] = play.id
    }
  }

  // Goes back up the list from a song, as far as a bookmark.
  numbers = List.filled_by(listed.size, at => {
    above = listed[..=at].reversed() + if bookmarks.is_empty() { [] } else { listed.reversed() }
    stretch = above[..above.find_where(id => bookmarks.values().has(id)) else above.size]
    stretch.count(id => not plays.any(play => play.id == id))
  })

  var order = List<SmallId>()
  for number in 1..=listed.size {
    for step in 0..listed.size {
      at = (start + step) % listed.size
      if numbers[at] == number and not plays.any(play => play.id == listed[at]) {
        order.push(listed[at])
      }
    }
  }

  for at, play in plays {
    if listed.has(play.id) and not plays[at + 1..].any(later => later.id == play.id) {
      order.push(play.id)
    }
  }

  order
}

test "the starting order agrees with a plain model" (plays: List<Play>, ids: List<SmallId>) {
  listed = each(Set.of(ids).keys(), Set.of(ids + SmallId.all).keys())
  for count in 0..=plays.size {
    week =
      LastWeek(plays[..count].map(play => row_of(play.category.name, play.id.name, play.code.text)))
    expect week.starting_order("gold", listed.map(id => copy id.name))
      == plain_order(plays[..count], listed).map(id => copy id.name)
  }
}
