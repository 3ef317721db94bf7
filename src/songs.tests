import random

const names: List<Text> = [
  "Adele",
  "Adela",
  "Guns N' Roses",
  "a-ha",
  "\"Weird Al\" Yankovic",
  "Beyonc\u{e9}",
  "Beyonce",
  "!!!",
  "+/-",
  "U2",
  "宇多田ヒカル",
  "Barış Manço",
  "Baris Manco",
  "Sia",
  "Sía",
  "Sïa",
  "Sịa",
  "Siȧ",
]

// What comes along unseen when a name is pasted from a page, or read from a file's tags.
const unseen = "\u{0}\u{7f}\u{ad}\u{200b}\u{200c}\u{200d}\u{200e}\u{202c}\u{2060}\u{fe0f}\u{feff}"

// Returns other ways to type a character that a reader takes for the same.
fn ways_to_type(c: Char) -> List<Text> {
  match c {
    ' ' => ["  ", "\t", "\u{a0}", "\u{3000}"]
    '\'' => [
      "‘",
      "’",
      "ʼ",
      "´",
      "`",
      "＇",
      "\u{201a}",
      "\u{201b}",
      "\u{2039}",
      "\u{203a}",
      "\u{ff40}",
    ]
    '"' => ["“", "”", "„", "«", "»", "\u{201f}"]
    '-' => ["‐", "‑", "–", "—", "−", "－"]
    '\u{e9}' => ["e\u{301}", "e\u{200b}\u{301}", "\u{c9}"]
    'i' | 'ı' => ["I", "i", "İ", "ı", "I\u{307}", "i\u{307}", "ｉ"]
    'í' => ["Í", "İ\u{301}", "ı\u{301}"]
    'ị' => ["Ị", "İ\u{323}", "ı\u{323}"]
    'ヒ' => ["ﾋ"]
    '!'..='~' => [
      unicode.upper("{c}"),
      "{Char.of(u32(Int(c) + 0xfee0)) else panic("it has a wide form")}",
    ]
    else => ["{c}"]
  }
}

fn retype(name: Str, edit rng: random.Rng) -> Text {
  var typed = ""
  for c in " {name} ".chars {
    ways = ["{c}"] + ways_to_type(c)
    typed.add(ways[rng.below(ways.size)])
    if rng.below(4) == 0 and rng.choice(unseen.char_list()) is some(mark) { typed.push_char(mark) }
  }

  typed
}

test "however names are typed, those that read the same are one artist, and no others" (seed: u32) {
  var rng = random.new(seed)
  for name in names {
    typed = retype(name, edit rng)
    expect names.filter(other => artist_key(other) == artist_key(typed)) == [name]
  }

  expect artist_key(retype("", edit rng)) == ""
}

// This takes its pairs from Unicode's tables, so it doesn't depend on a list of ours.
test "every character is the same in either case, and in its plain form" {
  var told_apart = List<Text>()
  for number in 0..0x20000 {
    c = Char.of(u32(number)) else continue
    typed = "{c}"

    // An acute accent by itself is typed for an apostrophe, but its plain form has a space.
    plain = if c == '´' { "'" } else { unicode.nfkc(typed) }
    for other in [unicode.upper(typed), unicode.lower(typed), plain] {
      if other != typed and artist_key(other) != artist_key(typed) {
        told_apart.push_unique(number.hex(4))
      }
    }
  }

  expect told_apart == []
}
