import random

const names: List<Text> = [
  "Adele",
  "Adela",
  "Guns N' Roses",
  "a-ha",
  "\"Weird Al\" Yankovic",
  "Beyonc\u{e9}",
  "Beyonce",
  "!!!",
  "+/-",
  "U2",
  "宇多田ヒカル",
]

// What comes along unseen when a name is pasted from a page, or read from a file's tags.
const unseen = "\u{0}\u{7f}\u{ad}\u{200b}\u{200c}\u{200d}\u{200e}\u{202c}\u{2060}\u{fe0f}\u{feff}"

// Returns other ways to type a character that a reader takes for the same.
fn ways_to_type(c: Char) -> List<Text> {
  match c {
    ' ' => ["  ", "\t", "\u{a0}", "\u{3000}"]
    '\'' => ["‘", "’", "ʼ", "´", "`", "＇"]
    '"' => ["“", "”", "„"]
    '-' => ["‐", "‑", "–", "—", "−", "－"]
    '\u{e9}' => ["e\u{301}", "e\u{200b}\u{301}", "\u{c9}"]
    'ヒ' => ["ﾋ"]
    '!'..='~' => [
      unicode.upper("{c}"),
      "{Char.of(u32(Int(c) + 0xfee0)) else panic("it has a wide form")}",
    ]
    else => ["{c}"]
  }
}

fn retype(name: Str, edit rng: random.Rng) -> Text {
  var typed = ""
  for c in " {name} ".chars {
    ways = ["{c}"] + ways_to_type(c)
    typed.add(ways[rng.below(ways.size)])
    if rng.below(4) == 0 and rng.choice(unseen.char_list()) is some(mark) { typed.push_char(mark) }
  }

  typed
}

test "however names are typed, those that read the same are one artist, and no others" (seed: u32) {
  var rng = random.new(seed)
  for name in names {
    typed = retype(name, edit rng)
    expect names.filter(other => artist_key(other) == artist_key(typed)) == [name]
  }

  expect artist_key(retype("", edit rng)) == ""
}
