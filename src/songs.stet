import unicode
import ./sound_codes { Codebook, Sound }

pub type Song {
  pub readonly id: Text,
  pub readonly title: Text,
  pub readonly artist: Text,
  pub readonly artist_key: Text,  // the same for every way of typing the artist's name
  pub readonly sound_code: Text,
  pub readonly sound: Sound,
}
  // The artist that's compared is the one that's named.
  claim @artist_key == artist_key(@artist)

// Returns none if the station hasn't defined the sound code.
pub fn Song.new(id: Str, title: Str, artist: Str, sound_code: Str, codebook: Codebook) -> Song? {
  claim (result is not none) == codebook.sounds.has(sound_code)
  claim if result is some(song) {
    song.id == id
      and song.title == title
      and song.artist == artist
      and song.sound_code == sound_code
      and song.is_coded_by(codebook)
  }

  sound = try codebook.read(sound_code)
  Song { id, title, artist, artist_key: artist_key(artist), sound_code, sound }
}

// Its tempo and voice type are the ones that the station defined for its sound code.
pub spec fn Song.is_coded_by(self, codebook: Codebook) -> Bool {
  codebook.sounds.get(@sound_code) == @sound
}

// People type and paste these names, so two that read the same mustn't be two artists. The key is
// empty if there's nothing to read.
pub fn artist_key(artist: Str) -> Text {
  var plain = ""
  for c in artist.chars {
    if not is_unseen(c) { plain.push_char(plain_punctuation(c)) }
  }

  // Punctuation is made plain on both sides of NFKC, which takes ´ apart but turns a wide ` into `.
  var key = ""
  for c in with_plain_i(unicode.name_key(unicode.nfkc(plain))).chars {
    key.push_char(plain_punctuation(c))
  }

  unicode.words(key).join(" ")
}

// Turkish pairs I with ı, and İ with i, so all four are one letter. In lower case İ is an i and a
// dot above, and other accents may come between those.
fn with_plain_i(lower_case: Str) -> Text {
  var plain = "", is_on_i = false
  for c in unicode.nfd(lower_case).replace("ı", "i").chars {
    if unicode.category(c) is not :nonspacing_mark { is_on_i = c == 'i' }
    if not (is_on_i and c == '\u{307}') { plain.push_char(c) }
  }

  unicode.nfc(plain)
}

fn is_unseen(c: Char) -> Bool {
  unicode.is_default_ignorable(c) or unicode.category(c) is :control and not c.is_space()
}

fn plain_punctuation(c: Char) -> Char {
  match c {
    '‘' | '’' | 'ʼ' | '´' | '`' => '\''
    '\u{201a}' | '\u{201b}' | '\u{2039}' | '\u{203a}' => '\''  // low, reversed and angled
    '“' | '”' | '„' | '\u{201f}' | '«' | '»' => '"'
    '−' => '-'  // the minus sign
    else => if unicode.category(c) is :dash_punctuation { '-' } else { c }
  }
}

test artist_key {
  "The Owls"         => "the owls"
  " THE  OWLS\t"     => "the owls"
  "The\u{a0}Owls"    => "the owls"
  "The \u{3000}Owls" => "the owls"
  "Beyonce\u{301}"   => "beyonc\u{e9}"
  "Adele\u{200b}"    => "adele"
  "Guns N’ Roses"    => "guns n' roses"
  "Beyonce"          => "beyonce"
}
