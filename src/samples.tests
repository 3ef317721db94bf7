// Songs and rules for tests, and a plain model of the rules.
import ./last_week { LastWeek, Row }
import ./program_log { Rule, Rules }
import ./songs { Song }
import ./sound_codes { Codebook, Sound }

pub const sample_codes: Codebook = Codebook(
  ["f", "s"],
  ["m", "i"],
  Map.of(
    ["fm", "fi", "sm", "si"],
    code => (copy code, Sound { tempo: code[..1], voice: code[1..] }),
  ),
) catch _ {
  panic("each tempo and voice type is listed")
}

// Makes a song from three letters: its artist, its tempo and its voice type. "Afm" is a fast male
// vocal by A. Anything after those tells it from others of its kind.
pub fn song_of(id: Str) -> Frozen<Song> {
  song = Song(id, title: "Song {id}", artist: id[..1], sound_code: id[1..3], sample_codes)
  Frozen.of(song else panic("a sample has one of the four codes"))
}

// Makes last week's log from such songs, which were filled in by hand with no id. A "?" is a blank
// artist or code, as in "?fm" and "A??", and "-" is an empty slot.
pub fn hand_filled(ids: Str) -> Frozen<LastWeek> {
  LastWeek(ids.words().map(id => {
    cells = if id == "-" { "???" } else { id }
    Row("", "", cells[..1].replace("?", ""), cells[1..3].replace("?", ""), sample_codes)
  }))
}

pub fn rules_of(tempo: Int = 99, voice: Int = 99, separation: Int = 0) -> Rules {
  Rules { max_tempo_run: tempo, max_voice_run: voice, artist_separation: separation }
}

// There are few of everything, so that generated songs often clash.
pub type Artist = a | b | c | d
pub data SmallSong { artist: Artist, is_fast: Bool, is_male: Bool }

pub fn SmallSong.id(self) -> Text {
  "{@artist.name}{if @is_fast { "f" } else { "s" }}{if @is_male { "m" } else { "i" }}"
}

pub data SmallRow { song: SmallSong, has_artist: Bool, has_code: Bool }
pub type SmallRows = List<SmallRow> where it.size <= 5

pub fn SmallRow.id(self) -> Text {
  id = @song.id()
  "{if @has_artist { id[..1] } else { "?" }}{if @has_code { id[1..] } else { "??" }}"
}

pub type SmallRules = Rules
  where it.max_tempo_run <= 3 and it.max_voice_run <= 3 and it.artist_separation <= 3

// Returns true if the rule is broken anywhere in a log of such ids, where "-" is an empty slot. It
// counts from the start of last week's log, whose own slots may break it, and shares no code with
// the program.
pub fn is_broken(rule: Rule, rules: Rules, ids: [Text], after: [Text] = []) -> Bool {
  both = after + ids
  match rule {
    :tempo_run => longest_run(both, first_new: after.size, letter: 1) > rules.max_tempo_run
    :voice_run => longest_run(both, first_new: after.size, letter: 2) > rules.max_voice_run
    :artist_separation => has_close_artists(both, first_new: after.size, rules.artist_separation)
  }
}

pub fn obeys(rules: Rules, ids: [Text], after: [Text] = []) -> Bool {
  Rule.all.all(rule => not is_broken(rule, rules, ids, after))
}

fn longest_run(ids: [Text], first_new: Int, letter: Int) -> Int {
  var longest = 0, run = 0
  for at, id in ids {
    if id == "-" or id[letter] == '?' {
      run = 0
      continue
    }

    run = if run > 0 and ids[at - 1][letter] == id[letter] { run + 1 } else { 1 }
    if at >= first_new { longest = max(longest, run) }
  }

  longest
}

fn has_close_artists(ids: [Text], first_new: Int, separation: Int) -> Bool {
  for at in first_new..ids.size {
    slots_before = ids[..at].last_items(separation)
    if ids[at] != "-" and slots_before.any(other => other[0] == ids[at][0]) { return true }
  }

  false
}
