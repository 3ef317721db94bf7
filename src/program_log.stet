// A program log that can't break the station's rules. It's one list of slots for the whole week, so
// the rules know nothing of hours or days. They count on from last week's rows, which may break
// them and are never changed.
import json { Json }
import ./last_week { LastWeek, Row }
import ./songs { Song }
import ./sound_codes { Codebook, Sound }

pub type RunLimit = Int where it >= 1
pub type Separation = Int where it >= 0

pub data Rules is Json {
  max_tempo_run: RunLimit,
  max_voice_run: RunLimit,
  artist_separation: Separation,  // the fewest slots between two songs by one artist
}

pub table Rule      | title: Str {
  tempo_run         | "tempo run"
  voice_run         | "voice run"
  artist_separation | "artist separation"
}

// Returns true if the songs are the same in the one thing that this rule looks at.
pub fn Rule.treats_alike(self, song: Song, other: Song) -> Bool {
  match self {
    :tempo_run => song.sound.tempo == other.sound.tempo
    :voice_run => song.sound.voice == other.sound.voice
    :artist_separation => song.artist_key == other.artist_key
  }
}

// The song in slot `at` has a part in keeping another out, by this rule.
pub data Cause { at: Int, rule: Rule }

// What a run of songs can have in common.
type Aspect = tempo | voice

// A slot that's none was left empty.
pub type ProgramLog {
  pub readonly rules: Rules,
  pub readonly last_week: Frozen<LastWeek>,
  pub readonly slots: List<Frozen<Song>?>,
}
  claim has_no_long_run(@last_week.rows, @slots, :tempo, @rules.max_tempo_run)
  claim has_no_long_run(@last_week.rows, @slots, :voice, @rules.max_voice_run)
  claim keeps_artists_apart(@last_week.rows, @slots, @rules.artist_separation)

pub fn ProgramLog.new(rules: Rules, last_week: Frozen<LastWeek>) -> ProgramLog {
  ProgramLog { rules, last_week, slots: [] }
}

// Returns true if the song would break the rule in the next slot. It only looks as far back as the
// rule reaches.
pub fn ProgramLog.would_break(self, rule: Rule, song: Song) -> Bool {
  claim result == breaks(rule, @rules, @last_week.rows, @slots, song)

  match rule {
    :tempo_run => @ends_with_run(:tempo, song, @rules.max_tempo_run)
    :voice_run => @ends_with_run(:voice, song, @rules.max_voice_run)
    :artist_separation => @is_too_soon_after_last_week(song) or @recent_play(song) is not none
  }
}

pub fn ProgramLog.fits(self, song: Song) -> Bool {
  claim result == every rule: Rule { not @would_break(rule, song) }

  not @would_break(:tempo_run, song)
    and not @would_break(:voice_run, song)
    and not @would_break(:artist_separation, song)
}

// Puts the song in the next slot, unless that would break a rule.
pub fn ProgramLog.try_add(edit self, song: Frozen<Song>) -> Bool {
  claim result == (old self).fits(song.value)
  claim @slots == if result { old @slots + [some(song)] } else { old @slots }

  if not @fits(song.value) { return false }
  @slots.push(song)
  true
}

pub fn ProgramLog.add_empty(edit self) { @slots.push(none) }

pub fn ProgramLog.remove_last(edit self) { _ = @slots.pop() }

// Returns causes that are enough to keep the song out of the next slot, or an empty list if it
// fits. It won't fit until one of them changes. Last week's rows can't change, so they're left out,
// and the list is empty too if they're enough by themselves.
pub fn ProgramLog.causes_against(self, song: Song) -> List<Cause> {
  claim result.is_empty()
    == (@fits(song) or @slots.is_empty() or @is_too_soon_after_last_week(song))
  claim every cause in result { 0 <= cause.at < @slots.size }
  claim every cause in result {
    @slots[cause.at] is some(played) and cause.rule.treats_alike(played.value, song)
  }

  if @is_too_soon_after_last_week(song) { return [] }
  if @recent_play(song) is some(at) { return [Cause { at, rule: :artist_separation }] }

  (rule, run_length) = if @would_break(:tempo_run, song) {
    (Rule.tempo_run, @rules.max_tempo_run)
  } else if @would_break(:voice_run, song) {
    (Rule.voice_run, @rules.max_voice_run)
  } else {
    return []
  }

  List.filled_by(min(run_length, @slots.size), back => Cause { at: @slots.size - 1 - back, rule })
}

// Returns the slot where the song's artist played too recently for the song to go next.
fn ProgramLog.recent_play(self, song: Song) -> Int? {
  for at in max(@slots.size - @rules.artist_separation, 0)..@slots.size {
    if @slots[at] is some(played) and played.artist_key == song.artist_key { return at }
  }

  none
}

fn ProgramLog.is_too_soon_after_last_week(self, song: Song) -> Bool {
  reach = @rules.artist_separation - @slots.size
  reach > 0
    and not song.artist_key.is_empty()
    and @last_week.rows.last_items(reach).any(row => row.artist_key == song.artist_key)
}

// Returns true if each of the last `length` slots sounds like the song, counting last week's.
fn ProgramLog.ends_with_run(self, aspect: Aspect, song: Song, length: RunLimit) -> Bool {
  claim result == (counted_run(@last_week.rows, @slots, aspect, song) >= length)

  rows = @last_week.rows
  if rows.size + @slots.size < length { return false }
  for at in reverse @slots.size - length..@slots.size {
    is_alike = if at >= 0 {
      @slots[at] is some(played) and aspect.is_shared(played.sound, song.sound)
    } else {
      rows[rows.size + at].sound is some(sound) and aspect.is_shared(sound, song.sound)
    }

    if not is_alike { return false }
  }

  true
}

fn Aspect.is_shared(self, sound: Sound, other: Sound) -> Bool {
  match self {
    :tempo => sound.tempo == other.tempo
    :voice => sound.voice == other.voice
  }
}

// ## What a listener must never hear
//
// These go by the names and codes that are printed in the log, and not by what the checks compare.

pub proof fn no_artist_comes_back_too_soon(log: ProgramLog, at: Int, later: Int) {
  require 0 <= at < later < log.slots.size and later <= at + log.rules.artist_separation
  claim if log.slots[at] is some(song) and log.slots[later] is some(other) {
    song.artist != other.artist
  }
}

pub proof fn no_sound_goes_on_too_long(
  log: ProgramLog,
  codes: Codebook,
  start: Int,
  end: Int,
  name: Text,
) {
  require 0 <= start <= end <= log.slots.size
  require every slot in log.slots {
    if slot is some(song) { song.is_coded_by(codes) }
  }

  claim if every at in start..end {
    defined_sound(log.slots[at], codes) is some(sound) and sound.tempo == name
  } {
    end - start <= log.rules.max_tempo_run
  }

  claim if every at in start..end {
    defined_sound(log.slots[at], codes) is some(sound) and sound.voice == name
  } {
    end - start <= log.rules.max_voice_run
  }
}

pub proof fn no_artist_of_last_week_comes_back_too_soon(log: ProgramLog, back: Int, at: Int) {
  require 1 <= back <= log.last_week.rows.size and 0 <= at < log.slots.size
  require back + at <= log.rules.artist_separation
  claim if log.slots[at] is some(song) and song.artist_key != "" {
    song.artist != log.last_week.rows[log.last_week.rows.size - back].artist
  }
}

// The run is last week's rows from `start` on, and then the new slots up to `end`.
pub proof fn no_sound_of_last_week_goes_on_too_long(
  log: ProgramLog,
  codes: Codebook,
  start: Int,
  end: Int,
  name: Text,
) {
  spec rows = log.last_week.rows

  require 0 <= start <= rows.size and 1 <= end <= log.slots.size
  require every row in rows { row.is_coded_by(codes) }
  require every slot in log.slots {
    if slot is some(song) { song.is_coded_by(codes) }
  }

  claim if (every at in start..rows.size { written_sound(rows[at], codes)?.tempo == name })
      and every at in 0..end { defined_sound(log.slots[at], codes)?.tempo == name } {
    rows.size - start + end <= log.rules.max_tempo_run
  }

  claim if (every at in start..rows.size { written_sound(rows[at], codes)?.voice == name })
      and every at in 0..end { defined_sound(log.slots[at], codes)?.voice == name } {
    rows.size - start + end <= log.rules.max_voice_run
  }
}

spec fn written_sound(row: Row, codes: Codebook) -> Sound? {
  if row.sound_code == "" { none } else { codes.sounds.get(row.sound_code) }
}

spec fn defined_sound(slot: Frozen<Song>?, codes: Codebook) -> Sound? {
  song = try slot
  codes.sounds.get(song.sound_code)
}

// ## The rules, as the claims state them
//
// Last week's rows come just before slot 0, so the last of them is at position -1.

// The song would break the rule if it came next after these rows and slots, counting from their
// start.
pub spec fn breaks(
  rule: Rule,
  rules: Rules,
  rows: [Row],
  slots: [Frozen<Song>?],
  song: Song,
) -> Bool {
  match rule {
    :tempo_run => counted_run(rows, slots, :tempo, song) + 1 > rules.max_tempo_run
    :voice_run => counted_run(rows, slots, :voice, song) + 1 > rules.max_voice_run
    :artist_separation => any at in -rows.size..slots.size {
      is_by_artist_of(rows, slots, at, song) and slots.size - at - 1 < rules.artist_separation
    }
  }
}

spec fn sound_at(rows: [Row], slots: [Frozen<Song>?], at: Int) -> Sound? {
  if at < 0 { return (try rows.get(rows.size + at)).sound }
  (try try slots.get(at)).sound
}

spec fn sounds_like(sound: Sound?, aspect: Aspect, song: Song) -> Bool {
  sound is some(heard) and match aspect {
    :tempo => heard.tempo == song.sound.tempo
    :voice => heard.voice == song.sound.voice
  }
}

spec fn is_by_artist_of(rows: [Row], slots: [Frozen<Song>?], at: Int, song: Song) -> Bool {
  if at < 0 {
    rows.get(rows.size + at) is some(row)
      and row.artist_key != ""
      and row.artist_key == song.artist_key
  } else {
    slots.get(at) is some(some(played)) and played.artist_key == song.artist_key
  }
}

// Counts through the whole log from last week's start. Each slot that sounds like the song adds
// one, and any other slot sets the count back to zero.
spec fn counted_run(rows: [Row], slots: [Frozen<Song>?], aspect: Aspect, song: Song) -> Int {
  claim 0 <= result <= rows.size + slots.size
  claim every at in slots.size - result..slots.size {
    sounds_like(sound_at(rows, slots, at), aspect, song)
  }

  claim not sounds_like(sound_at(rows, slots, slots.size - result - 1), aspect, song)
  decreases rows.size + slots.size

  if not sounds_like(sound_at(rows, slots, slots.size - 1), aspect, song) { return 0 }
  if slots.is_empty() {
    counted_run(rows[..rows.size - 1], slots, aspect, song) + 1
  } else {
    counted_run(rows, slots[..slots.size - 1], aspect, song) + 1
  }
}

// No new song comes straight after `limit` others that sound like it.
spec fn has_no_long_run(
  rows: [Row],
  slots: [Frozen<Song>?],
  aspect: Aspect,
  limit: RunLimit,
) -> Bool {
  every last in 0..slots.size {
    if slots[last] is some(song) {
      any at in last - limit..last {
        not sounds_like(sound_at(rows, slots, at), aspect, song.value)
      }
    }
  }
}

spec fn keeps_artists_apart(rows: [Row], slots: [Frozen<Song>?], separation: Int) -> Bool {
  every later in 0..slots.size {
    every earlier in -rows.size..later {
      if slots[later] is some(song) and is_by_artist_of(rows, slots, earlier, song.value) {
        later - earlier - 1 >= separation
      }
    }
  }
}
