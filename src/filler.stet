// Fills a log's slots in order. This module only proposes songs, and the ProgramLog decides whether
// each may go in.
//
// When no song fits a slot, it goes back by conflict-directed backjumping: straight to the latest
// slot that had a part in the dead end. Going back one slot at a time would spend the whole limit
// on songs that have nothing to do with an artist who played ten slots ago. For the same reason,
// it only tries a song there that differs in what was to blame, such as its tempo.
import ./catalog { Catalog }
import ./clocks { Category, Source }
import ./filled { Filled }
import ./last_week { LastWeek }
import ./program_log { Cause, Rule, Rules }
import ./rotation { Rotation }
import ./songs { Song }
import ./sound_codes { Codebook }
import ./station { StepLimit }

// What there is to fill, and with what.
pub data Job {
  rules: Rules,
  last_week: Frozen<LastWeek>,
  max_steps_back: StepLimit,  // for each blocked slot
  slots: List<Source>,
  song_ids: Map<Category, List<Text>>,  // has every category that a slot has
}

// How far the search has got at one slot.
data Attempt {
  turn: Int = 0,  // the position in the rotation of the slot's song, or of the next one to try
  dead_ends: List<DeadEnd> = [],  // the songs that fit here, and then blocked a later slot
  suspects: Set<Cause> = Set(),  // what the earlier slots had to do with those
}

// A song that had a part in blocking a later slot, by these rules.
data DeadEnd { song: Frozen<Song>, rules: List<Rule> }

fn Attempt.would_repeat_dead_end(self, song: Song) -> Bool {
  @dead_ends.any(tried => tried.rules.all(rule => rule.treats_alike(tried.song.value, song)))
}

// `blocked` holds the usable songs that were tried, none of which fit.
type Placement = placed | blocked(List<Frozen<Song>>)

type Filler {
  job: read Job,
  filled: Filled,
  rotations: Map<Source, Rotation>,
  attempts: List<Attempt>,     // one for each slot
  given_up: Set<Int> = Set(),  // slots that may stay empty
}
  claim @filled.log.rules == @job.rules and @filled.log.slots.size <= @job.slots.size
  claim identical(@filled.log.last_week, @job.last_week)
  claim every source, rotation in @rotations {
    every id: Text { rotation.has(id) == @job.lists(source, id) }
  }
  claim every at, attempt in @attempts {
    every suspect in attempt.suspects { suspect.at < at }
  }
  claim every method { identical(@job, old @job) }
  // A slot can only be empty once `extend_log` has given up on it.
  claim every at, slot in @filled.log.slots {
    if slot is none { @given_up.has(at) }
  }
  claim every method except [extend_log] { identical(@given_up, old @given_up) }

// A song is only looked up when its turn has come, so most of a large library is never fetched.
pub fn fill<C: Catalog + Owned>(job: Job, edit catalog: C) -> Filled {
  claim if succeeds {
    result.log.rules == job.rules and result.log.slots.size == job.slots.size
  }

  claim if succeeds { identical(result.log.last_week, job.last_week) }
  claim if succeeds {
    job.is_met_by(result, catalog) and catalog.follows(old catalog)
  }

  // Each slot gets one call of `extend_log`, and so one limit's worth of going back.
  claim if succeeds { Filler.extend_log.calls.size == job.slots.size }
  claim before Filler.extend_log(filler, _) { filler.job.max_steps_back == job.max_steps_back }
  claim never uses Filler.step_back except [Filler.extend_log]
  claim never uses Filled.remove_last except [Filler.step_back]

  var filler = Filler(job)
  while filler.next_slot() < job.slots.size { filler.extend_log(edit catalog) }

  filler.filled
}

fn Filler.new(job: Job) -> Filler {
  claim identical(result.job, job) and result.next_slot() == 0
  claim every _, rotation in result.rotations {
    job.last_week.is_longest_rested_first(rotation.ids.map(id => id.value))
  }

  claim every category, ids in job.song_ids {
    result.rotations.get(:category(category)) is some(rotation)
      and rotation.ids.map(id => id.value) == job.last_week.starting_order(category, ids)
  }

  var rotations = Map<Source, Rotation>()
  for category, ids in job.song_ids {
    rotations[:category(category)] = Rotation(job.last_week.starting_order(category, ids))
  }

  // A named song is alone in a rotation of its own, so it takes no turn in any category's.
  for source in job.slots {
    if source is :song(id) { rotations[source] = Rotation([id]) }
  }

  Filler {
    job,
    filled: Filled(job.rules, job.last_week),
    rotations,
    attempts: List.filled(job.slots.size, Attempt {}),
  }
}

fn Filler.next_slot(self) -> Int { @filled.log.slots.size }

// Adds one slot to the log, and goes back for it if it's blocked.
fn Filler.extend_log<C: Catalog>(edit self, edit catalog: C) {
  proved require @is_sound(catalog)
  claim if succeeds { @is_sound(catalog) and catalog.follows(old catalog) }
  claim if succeeds { @next_slot() == old @next_slot() + 1 }
  claim Filler.step_back.calls.size <= old @job.max_steps_back
  claim if succeeds {
    every at in @given_up {
      (old @given_up).has(at) or at == old @next_slot() and is_search_over(@job.max_steps_back)
    }
  }

  if @advance(edit catalog) { return }

  // Going back is tried on a copy, so that the earlier choices stand if it doesn't help.
  var trial = copy self
  if trial.unblock(edit catalog) {
    self = trial
  } else {
    @given_up.add(@next_slot())
    @settle(edit catalog)
  }
}

// ## Going forward

// Settles the next slot, or returns false at a dead end. The search may come to a slot again after
// giving up on it. It then gets a song if one fits now, and a new report if none does.
fn Filler.advance<C: Catalog>(edit self, edit catalog: C) -> Bool {
  proved require @is_sound(catalog)
  claim if succeeds { @is_sound(catalog) and catalog.follows(old catalog) }
  claim if succeeds {
    @next_slot() == old @next_slot() + if result { 1 } else { 0 }
  }

  turn = @attempts[@next_slot()].turn
  if turn == 0 and @given_up.has(@next_slot()) {
    @settle(edit catalog)
    return true
  }

  @place_song(turn, edit catalog) is :placed
}

// Fills the next slot if any of its songs fits, or else leaves it empty. The report is about the
// very songs that were tried, since one that's looked up again may have changed on the server.
fn Filler.settle<C: Catalog>(edit self, edit catalog: C) {
  proved require @is_sound(catalog) and @given_up.has(@next_slot())
  claim if succeeds { @is_sound(catalog) and catalog.follows(old catalog) }
  claim if succeeds { @next_slot() == old @next_slot() + 1 }

  if @place_song(first_turn: 0, edit catalog) is :blocked(songs) { @filled.leave_empty(songs) }
}

// Fills the next slot with the first song from `first_turn` on that fits and won't repeat a dead
// end, and sends it to the back of its rotation.
fn Filler.place_song<C: Catalog>(edit self, first_turn: Int, edit catalog: C) -> Placement {
  proved require @is_sound(catalog)
  claim if succeeds { @is_sound(catalog) and catalog.follows(old catalog) }
  claim if succeeds {
    @next_slot() == old @next_slot() + if result is :placed { 1 } else { 0 }
  }

  claim if succeeds and result is :blocked(songs) {
    @next_slot() < @job.slots.size
      and (every song in songs { not @filled.log.fits(song.value) })
      and if first_turn == 0 {
        @job.are_all_usable(@job.slots[@next_slot()], songs, catalog)
      }
  }

  at = @next_slot()
  source = @job.slots[at]
  edit rotation = @rotations[source]
  var blocked = List<Frozen<Song>>()
  for turn in first_turn..rotation.ids.size {
    invariant @next_slot() == at and @is_sound(catalog) and catalog.follows(old catalog)
    invariant identical(rotation, (old @rotations)[source])

    // These are the songs that an empty slot's report will be about.
    invariant every song in blocked {
      not @filled.log.fits(song.value) and @job.offers(source, song.value, catalog.codes())
    }

    invariant if first_turn == 0 {
      every done in 0..turn { is_accounted_for(rotation.ids[done].value, blocked, catalog) }
    }

    song = catalog.look_up(rotation.ids[turn].value) else continue

    // A slot is only left empty after a try from turn 0, which mustn't pass over any song.
    if first_turn > 0 and @attempts[at].would_repeat_dead_end(song.value) { continue }
    if @filled.try_add(song) {
      rotation.send_to_back(turn)
      @attempts[at].turn = turn
      return :placed
    }

    blocked.push(song)
  }

  :blocked(blocked)
}

// ## Going back

// Changes earlier choices until the next slot is filled. Returns false, with the search left
// partway, if that takes more steps than the job allows, or no change could help.
fn Filler.unblock<C: Catalog>(edit self, edit catalog: C) -> Bool {
  proved require @is_sound(catalog)
  claim if succeeds { @is_sound(catalog) and catalog.follows(old catalog) }
  claim Filler.step_back.calls.size <= old @job.max_steps_back

  // Nor can it go round and round without taking a step.
  claim Filler.advance.calls.size <= 2 * (old @job.max_steps_back) + 1
  claim if succeeds and not result { is_search_over(@job.max_steps_back) }
  claim if succeeds and result { @next_slot() == old @next_slot() + 1 }

  blocked = @next_slot()
  max_steps = @job.max_steps_back
  var steps = 0
  while @next_slot() <= blocked {
    invariant Filler.step_back.calls.size == steps and steps <= max_steps

    // Each step back pays for one dead end, and for one slot that's filled again.
    invariant Filler.advance.calls.size <= 2 * steps + @next_slot() - blocked

    if @advance(edit catalog) { continue }

    suspects = @suspects(edit catalog)
    culprit = suspects.map(cause => cause.at).max() else return false
    song = @filled.log.slots[culprit] else panic("an empty slot blocks nothing")
    spec dead_end = @next_slot()
    while @next_slot() > culprit {
      invariant Filler.advance.calls.size
        <= 2 * steps + @next_slot() - blocked + if @next_slot() == dead_end { 1 } else { 0 }
      invariant Filler.step_back.calls.size == steps and steps <= max_steps
      invariant @is_sound(catalog) and @next_slot() <= blocked

      if steps == max_steps { return false }
      @step_back()
      steps += 1
    }

    rules = Rule.all.filter(rule => suspects.has(Cause { at: culprit, rule }))
    edit attempt = @attempts[culprit]
    attempt.dead_ends.push(DeadEnd { song, rules })
    attempt.suspects.add_all(suspects.filter(cause => cause.at < culprit))
    attempt.turn += 1
  }

  true
}

// Returns what the earlier slots had to do with the dead end at the next slot.
fn Filler.suspects<C: Catalog>(self, edit catalog: C) -> Set<Cause> {
  claim catalog.follows(old catalog)
  claim if succeeds {
    every suspect in result { suspect.at < @next_slot() }
  }

  var suspects = copy @attempts[@next_slot()].suspects
  for id in @rotations[@job.slots[@next_slot()]].ids {
    song = catalog.look_up(id.value) else continue
    suspects.extend(@filled.log.causes_against(song.value))
  }

  suspects
}

// Forgets what was tried at the next slot, and reopens the one before it.
fn Filler.step_back(edit self) {
  claim @next_slot() == old @next_slot() - 1
  claim @filled.log.slots.is_prefix_of(old @filled.log.slots)
    and @filled.tried.is_prefix_of(old @filled.tried)

  @attempts[@next_slot()] = Attempt {}

  at = @next_slot() - 1
  if @filled.log.slots[at] is not none { @rotations[@job.slots[at]].bring_back(@attempts[at].turn) }

  @filled.remove_last()
}

// ## What the claims ask of a log

// Each song is from its slot's source, and has the sound that its code stands for. Each empty
// slot was tried with all of its source's usable songs, which Filled's own claims say were
// blocked.
pub spec fn Job.is_met_by<C: Catalog>(self, filled: Filled, catalog: C) -> Bool {
  filled.log.slots.size <= @slots.size and every at, slot in filled.log.slots {
    match slot {
      some(song) => @offers(@slots[at], song.value, catalog.codes())
      none => @are_all_usable(@slots[at], filled.tried[at], catalog)
    }
  }
}

spec fn Filler.is_sound<C: Catalog>(self, catalog: C) -> Bool { @job.is_met_by(@filled, catalog) }

// Going back has used up the limit, or has come to a dead end that no earlier slot had a part in.
spec fn is_search_over(max_steps: StepLimit) -> Bool {
  Filler.step_back.calls.size == max_steps
    or any Filler.suspects returned found { found.is_empty() }
}

spec fn Job.lists(self, source: Source, id: Str) -> Bool {
  match source {
    :category(category) => @song_ids.get(category) is some(ids)
      and any listed in ids { listed == id }
    :song(named) => named == id
  }
}

spec fn Job.offers(self, source: Source, song: Song, codes: Codebook) -> Bool {
  @lists(source, song.id) and song.is_coded_by(codes)
}

// These songs are all from the source, and it has no others but those that were skipped.
spec fn Job.are_all_usable<C: Catalog>(
  self,
  source: Source,
  songs: [Frozen<Song>],
  catalog: C,
) -> Bool {
  (every song in songs { @offers(source, song.value, catalog.codes()) }) and every id: Text {
    if @lists(source, id) { is_accounted_for(id, songs, catalog) }
  }
}

spec fn is_accounted_for<C: Catalog>(id: Str, songs: [Frozen<Song>], catalog: C) -> Bool {
  catalog.has_skipped(id) or any song in songs { song.id == id }
}
