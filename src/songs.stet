import unicode
import ./sound_codes { Sound }

pub type Song {
  pub readonly id: Text,
  pub readonly title: Text,
  pub readonly artist: Text,
  pub readonly artist_key: Text,  // the same for every way of typing the artist's name
  pub readonly sound_code: Text,
  pub readonly sound: Sound,
}

pub fn Song.new(id: Str, title: Str, artist: Str, sound_code: Str, sound: Sound) -> Song {
  Song { id, title, artist, artist_key: artist_key(artist), sound_code, sound }
}

// People type these names, so case and spacing mustn't turn one artist into two.
fn artist_key(artist: Str) -> Text { unicode.words(unicode.name_key(artist)).join(" ") }

test artist_key {
  "The Owls"         => "the owls"
  " THE  OWLS\t"     => "the owls"
  "The\u{a0}Owls"    => "the owls"
  "The \u{3000}Owls" => "the owls"
  "Beyonce\u{301}"   => "beyonc\u{e9}"
  "Beyonce"          => "beyonce"
}
