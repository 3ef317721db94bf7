import ./samples { SmallRules, SmallSong, is_broken, obeys, rules_of, song_of }

// Each slot is given as the ids of its category's songs, which are also that category's name.
fn job_of(rules: Rules, slots: [Text]) -> Job {
  song_ids = Map<Category, List<Text>>.of(slots, slot => (slot, ids_in(slot)))
  Job { rules, slots: slots.map(slot => slot), song_ids }
}

fn ids_in(category: Str) -> List<Text> {
  category.words().filter(id => id != "nothing").map(id => copy id)
}

fn look_up_sample(id: Str) -> Frozen<Song>? {
  if id == "unusable" { none } else { song_of(id) }
}

fn fill_sample(job: Job) -> Filled { fill(job, id => look_up_sample(id)) }

fn Filled.ids(self) -> List<Text> { @log.slots.map(slot => copy (slot?.id else "-")) }

fn Filled.summary(self) -> Text { @ids().join(" ") }

test "each song of a category plays before any plays again" {
  filled = fill_sample(job_of(rules_of(), List.filled(7, "Afm Bfm Cfm")))
  expect filled.summary() == "Afm Bfm Cfm Afm Bfm Cfm Afm" and filled.gaps == []
}

test "a song that's passed over keeps its place at the front" {
  filled = fill_sample(job_of(rules_of(tempo: 1), List.filled(6, "Afm Bfm Csm Dsm")))
  expect filled.summary() == "Afm Csm Bfm Dsm Afm Csm"
}

test "a song isn't looked up until its turn comes" {
  var asked = List<Text>()
  _ = fill(job_of(rules_of(), List.filled(2, "Afm Bfm Cfm")), id => {
    asked.push(id)
    song_of(id)
  })

  expect asked == ["Afm", "Bfm"]
}

test "a slot that no song can fill is left empty, with the rules that blocked it" {
  rules = rules_of(tempo: 1, separation: 1)
  filled = fill_sample(job_of(rules, ["Afm", "Asm Bfi Afi Asi unusable", "Afm"]))
  expect filled.summary() == "Afm - Afm"
  expect filled.gaps
    == [Gap { at: 1, usable_songs: 4, ruled_out: [(:artist_separation, 3), (:tempo_run, 2)] }]
}

test "a category with no usable song leaves its slots empty" {
  filled = fill_sample(job_of(rules_of(), [each("nothing", "unusable"), "Afm"]))
  expect filled.summary() == "- Afm"
  expect filled.gaps == [Gap { at: 0, usable_songs: 0, ruled_out: [] }]
}

// ## Generated jobs

type SmallCategory = List<SmallSong> where it.size <= 4
type SmallSlot = Int where 0 <= it <= 3
type SmallSlots = List<SmallSlot> where it.size <= 12
data SmallJob { rules: SmallRules, categories: [SmallCategory; 4], slots: SmallSlots }

fn SmallJob.job(self) -> Job {
  names = @categories.map(songs => if songs.is_empty() {
    "nothing"
  } else {
    songs.map(song => song.id()).join(" ")
  })

  job_of(@rules, @slots.map(slot => names[slot]))
}

// Expects that the log obeys the rules, that each song is from its slot's category, and that each
// empty slot is reported truthfully and has no song that would fit.
fn expect_sound(job: Job, filled: Filled) {
  ids = filled.ids()
  expect ids.size == job.slots.size and obeys(job.rules, ids)

  var gaps = List<Gap>()
  for at, id in ids {
    candidates = ids_in(job.slots[at])
    if id != "-" {
      expect candidates.has(id)
      continue
    }

    logs = candidates.map(candidate => ids[..at] + [candidate])
    expect not logs.any(log => obeys(job.rules, log))
    ruled_out = Rule.all
      .map(rule => (rule, logs.count(log => is_broken(rule, job.rules, log))))
      .filter(((_, count)) => count > 0)
      .sorted_by(((_, count)) => -count)
    gaps.push(Gap { at, usable_songs: candidates.size, ruled_out })
  }

  expect filled.gaps == gaps
}

test "any log obeys the rules, and reports just its empty slots" (small: SmallJob) {
  job = small.job()
  expect_sound(job, fill_sample(job))
}
