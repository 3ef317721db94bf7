import ./samples { sample_codes }

fn row_of(category: Str, id: Str) -> Row { Row(category, id, "", "", sample_codes) }

// Gold lists a to e. Each word is a row's id, which is in gold unless it's written as "hits:c".
fn gold_order(plays: Str) -> Text {
  rows = plays.words().map(play => match play.cut(':') {
    (category, some(id)) => row_of(category, id)
    (id, none) => row_of("gold", id)
  })

  LastWeek(rows).starting_order("gold", ["a", "b", "c", "d", "e"]).join(" ")
}

test gold_order {
  ""            => "a b c d e"
  "c d"         => "e a b c d"
  "c d z"       => "e a b c d"
  "d b"         => "c e a d b"
  "e"           => "a b c d e"
  "e d c b a d" => "e c b a d"
  "hits:c"      => "a b d e c"
  "b d hits:b"  => "e a c d b"
}

test "a row with no id is no song, even if the server lists an empty id" {
  week = LastWeek([row_of("gold", "b"), row_of("gold", "")])
  expect week.starting_order("gold", ["", "a", "b", "c"]) == ["c", "", "a", "b"]
}

test "an empty slot has no sound, even if the station defines an empty code" {
  codebook = Codebook(["f"], ["m"], Map.of_pairs([("", Sound { tempo: "f", voice: "m" })]))
  expect Row("gold", "", "", "", codebook).sound is none
}

type SmallId = a | b | c | d | e | f
type SmallCategory = gold | hits

// This follows the ticket's words, one song at a time.
fn plain_order(plays: [(SmallCategory, SmallId)], listed: [SmallId]) -> List<SmallId> {
  var start = 0
  for (category, id) in plays {
    if category is :gold and listed.find(id) is some(at) { start = at + 1 }
  }

  var order = List<SmallId>()
  for step in 0..listed.size {
    id = listed[(start + step) % listed.size]
    if not plays.any(play => play.1 == id) { order.push(id) }
  }

  for at, (_, id) in plays {
    if listed.has(id) and not plays[at + 1..].any(play => play.1 == id) { order.push(id) }
  }

  order
}

test "the starting order agrees with a plain model" (
  plays: List<(SmallCategory, SmallId)>,
  ids: List<SmallId>,
) {
  listed = Set.of(ids).keys()
  for count in 0..=plays.size {
    week = LastWeek(plays[..count].map(((category, id)) => row_of(category.name, id.name)))
    expect week.starting_order("gold", listed.map(id => copy id.name))
      == plain_order(plays[..count], listed).map(id => copy id.name)
  }
}
