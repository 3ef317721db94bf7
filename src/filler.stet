// Fills a log's slots in order. This module only proposes songs, and the ProgramLog decides whether
// each may go in.
//
// When no song fits a slot, it goes back by conflict-directed backjumping: straight to the latest
// slot that had a part in the dead end. Going back one slot at a time would spend the whole limit
// on songs that have nothing to do with an artist who played ten slots ago.
import ./catalog { Catalog }
import ./clocks { Category }
import ./filled { Filled }
import ./program_log { Rules }
import ./songs { Song }
import ./station { StepLimit }

// What there is to fill, and with what.
pub data Job {
  rules: Rules,
  max_steps_back: StepLimit,  // for each blocked slot
  slots: List<Category>,
  song_ids: Map<Category, List<Text>>,  // has every slot's category
}

// How far the search has got at one slot.
data Attempt {
  turn: Int = 0,  // the position in the rotation of the slot's song, or of the next one to try
  suspects: Set<Int> = Set(),  // earlier slots that had a part in the dead ends of the songs tried
}

// `blocked` holds the usable songs that were tried, none of which fit.
type Placement = placed | blocked(List<Frozen<Song>>)

type Filler {
  slots: [Category],
  filled: Filled,
  rotations: Map<Category, List<Frozen<Text>>>,  // song ids, starting with the longest rested
  attempts: List<Attempt>,                       // one for each slot
  given_up: Set<Int> = Set(),                    // slots that may stay empty
}

// A song is only looked up when its turn has come, so most of a large library is never fetched.
pub fn fill<C: Catalog + Owned>(job: Job, edit catalog: C) -> Filled {
  claim if succeeds {
    result.log.rules == job.rules and result.log.slots.size == job.slots.size
  }

  var filler = Filler(job)
  while filler.next_slot() < job.slots.size {
    invariant filler.filled.log.rules == job.rules and filler.next_slot() <= job.slots.size

    if filler.advance(edit catalog) { continue }

    // Going back is tried on a copy, so that the earlier choices stand if it doesn't help.
    var trial = copy filler
    if trial.unblock(job.max_steps_back, edit catalog) {
      filler = trial
    } else {
      filler.given_up.add(filler.next_slot())
      filler.settle(edit catalog)
    }
  }

  filler.filled
}

fn Filler.new(job: Job) -> Filler {
  claim result.filled.log.rules == job.rules and result.next_slot() == 0

  var rotations = Map<Category, List<Frozen<Text>>>()
  for category, ids in job.song_ids { rotations[category] = ids.map(id => Frozen.of(id)) }
  Filler {
    slots: job.slots,
    filled: Filled(job.rules),
    rotations,
    attempts: List.filled(job.slots.size, Attempt {}),
  }
}

fn Filler.next_slot(self) -> Int { @filled.log.slots.size }

// Returns the usable songs of the next slot's category.
fn Filler.candidates<C: Catalog>(self, edit catalog: C) -> List<Frozen<Song>> {
  @rotations[@slots[@next_slot()]].filter_map(id => catalog.look_up(id.value))
}

// ## Going forward

// Settles the next slot, or returns false at a dead end. The search may come to a slot again after
// giving up on it. It then gets a song if one fits now, and a new report if none does.
fn Filler.advance<C: Catalog>(edit self, edit catalog: C) -> Bool {
  claim @filled.log.rules == old @filled.log.rules
  claim if succeeds {
    @next_slot() == old @next_slot() + if result { 1 } else { 0 }
  }

  turn = @attempts[@next_slot()].turn
  if turn == 0 and @given_up.has(@next_slot()) {
    @settle(edit catalog)
    return true
  }

  @place_song(turn, edit catalog) is :placed
}

// Fills the next slot if any of its songs fits, or else leaves it empty. The report is about the
// very songs that were tried, since one that's looked up again may have changed on the server.
fn Filler.settle<C: Catalog>(edit self, edit catalog: C) {
  claim @filled.log.rules == old @filled.log.rules
  claim if succeeds { @next_slot() == old @next_slot() + 1 }

  if @place_song(first_turn: 0, edit catalog) is :blocked(songs) { @filled.leave_empty(songs) }
}

// Fills the next slot with the first song from `first_turn` on that fits, and sends it to the back
// of its rotation.
fn Filler.place_song<C: Catalog>(edit self, first_turn: Int, edit catalog: C) -> Placement {
  claim @filled.log.rules == old @filled.log.rules
  claim if succeeds {
    @next_slot() == old @next_slot() + if result is :placed { 1 } else { 0 }
  }

  claim if succeeds and result is :blocked(songs) {
    every song in songs { not @filled.log.fits(song.value) }
  }

  at = @next_slot()
  edit rotation = @rotations[@slots[at]]
  var blocked = List<Frozen<Song>>()
  for turn in first_turn..rotation.size {
    song = catalog.look_up(rotation[turn].value) else continue
    if @filled.try_add(song) {
      rotation.push(rotation.remove(turn))
      @attempts[at].turn = turn
      return :placed
    }

    blocked.push(song)
  }

  :blocked(blocked)
}

// ## Going back

// Changes earlier choices until the next slot is filled. Returns false, with the search left
// partway, if that takes more than `max_steps` or no change could help.
fn Filler.unblock<C: Catalog>(edit self, max_steps: StepLimit, edit catalog: C) -> Bool {
  claim Filler.step_back.calls.size <= max_steps
  claim @filled.log.rules == old @filled.log.rules
  claim if succeeds and result { @next_slot() == old @next_slot() + 1 }

  blocked = @next_slot()
  var steps = 0
  while @next_slot() <= blocked {
    invariant Filler.step_back.calls.size == steps and steps <= max_steps

    if @advance(edit catalog) { continue }

    var suspects = @suspects(edit catalog)
    culprit = suspects.keys().max() else return false
    while @next_slot() > culprit {
      invariant Filler.step_back.calls.size == steps and steps <= max_steps
      invariant @filled.log.rules == old @filled.log.rules and @next_slot() <= blocked

      if steps == max_steps { return false }
      @step_back()
      steps += 1
    }

    _ = suspects.swap_remove(culprit)
    @attempts[culprit].suspects.add_all(suspects)
    @attempts[culprit].turn += 1
  }

  true
}

// Returns the earlier slots that had a part in the dead end at the next slot.
fn Filler.suspects<C: Catalog>(self, edit catalog: C) -> Set<Int> {
  var suspects = copy @attempts[@next_slot()].suspects
  for song in @candidates(edit catalog) { suspects.extend(@filled.log.slots_against(song.value)) }
  suspects
}

// Forgets what was tried at the next slot, and reopens the one before it.
fn Filler.step_back(edit self) {
  @attempts[@next_slot()] = Attempt {}

  at = @next_slot() - 1
  if @filled.log.slots[at] is not none {
    edit rotation = @rotations[@slots[at]]
    id = rotation.pop() else panic("the latest song is at the back of its rotation")
    rotation.insert(@attempts[at].turn, id)
  }

  @filled.remove_last()
}
