// Fills a log's slots in order. This module only proposes songs, and the ProgramLog decides whether
// each may go in.
import ./clocks { Category }
import ./program_log { ProgramLog, Rule, Rules }
import ./songs { Song }

// What there is to fill, and with what.
pub data Job {
  rules: Rules,
  slots: List<Category>,
  song_ids: Map<Category, List<Text>>,  // has every slot's category
}

// A slot that was left empty. `ruled_out` says how many of its category's usable songs each rule
// blocked, most first. One song may be blocked by several rules.
pub data Gap { at: Int, usable_songs: Int, ruled_out: List<(Rule, Int)> }

pub data Filled { log: ProgramLog, gaps: List<Gap> }

type Filler {
  slots: [Category],
  log: ProgramLog,
  gaps: List<Gap> = [],
  rotations: Map<Category, List<Frozen<Text>>>,  // song ids, starting with the longest rested
}

// `look_up` returns none for a song that can't be used. It's only called for a song whose turn has
// come, so most of a large library is never fetched.
pub fn fill<E>(job: Job, look_up: fn(Str) -> Frozen<Song>? fails E) -> Filled {
  claim if succeeds {
    result.log.rules == job.rules and result.log.slots.size == job.slots.size
  }

  var filler = Filler(job)
  while filler.next_slot() < job.slots.size {
    if not filler.place_song(look_up) { filler.leave_empty(look_up) }
  }

  Filled { log: filler.log, gaps: filler.gaps }
}

fn Filler.new(job: Job) -> Filler {
  var rotations = Map<Category, List<Frozen<Text>>>()
  for category, ids in job.song_ids { rotations[category] = ids.map(id => Frozen.of(id)) }
  Filler { slots: job.slots, log: ProgramLog(job.rules), rotations }
}

fn Filler.next_slot(self) -> Int { @log.slots.size }

// Fills the next slot with the first song that fits, and sends it to the back of its rotation.
// Returns false if none fits.
fn Filler.place_song<E>(edit self, look_up: fn(Str) -> Frozen<Song>? fails E) -> Bool {
  edit rotation =
    @rotations.get(@slots[@next_slot()]) else panic("a job lists every slot's category")
  for turn in 0..rotation.size {
    song = look_up(rotation[turn].value) else continue
    if @log.try_add(song) {
      rotation.push(rotation.remove(turn))
      return true
    }
  }

  false
}

fn Filler.leave_empty<E>(edit self, look_up: fn(Str) -> Frozen<Song>? fails E) {
  candidates = @rotations[@slots[@next_slot()]].filter_map(id => look_up(id.value))
  var ruled_out = List<(Rule, Int)>()
  for rule in Rule.all {
    count = candidates.count(song => @log.would_break(rule, song.value))
    if count > 0 { ruled_out.push((rule, count)) }
  }

  ruled_out.sort_by(((_, count)) => -count)
  @gaps.push(Gap { at: @next_slot(), usable_songs: candidates.size, ruled_out })
  @log.add_empty()
}
