// Where the filler gets its songs. This is a trait and not a function parameter so that its answers
// can have claims, which each catalog has to prove.
import ./songs { Song }
import ./sound_codes { Codebook }

pub trait Catalog {
  type Failure

  spec codes(self) -> Codebook
  spec has_skipped(self, id: Str) -> Bool

  // Returns none for a song that can't be used.
  look_up(edit self, id: Str) -> Frozen<Song>? fails Self.Failure
    claim @follows(old self)
    claim if succeeds and result is some(song) { song.id == id and song.is_coded_by(@codes()) }
    claim if succeeds and result is none { @has_skipped(id) }
}

// It has the same sound codes as before, and hasn't forgotten a song that it skipped.
pub spec fn Catalog.follows(self, earlier: Self) -> Bool {
  identical(@codes(), earlier.codes()) and every id: Text {
    if earlier.has_skipped(id) { @has_skipped(id) }
  }
}
