import random
import ./filled { Gap }
import ./last_week { Row }
import ./program_log { Rule }
import ./samples {
  Artist, SmallRows, SmallRules, SmallSong, hand_filled, is_broken, obeys, rules_of, sample_codes,
  song_of,
}

// Each slot is given as the ids of its category's songs, which are also that category's name. One
// such as "=Afm" names its song.
fn job_of(rules: Rules, slots: [Text], max_steps_back: Int = 100, after: Str = "") -> Job {
  categories = slots.filter(slot => not slot.starts_with("="))
  song_ids = Map<Category, List<Text>>.of(categories, name => (name, ids_in(:category(name))))
  Job {
    rules,
    last_week: hand_filled(after),
    max_steps_back,
    slots: slots.map(slot => source_of(slot)),
    song_ids,
  }
}

fn source_of(slot: Str) -> Source {
  if slot.strip_prefix("=") is some(id) { :song(id) } else { :category(slot) }
}

fn ids_in(source: Source) -> List<Text> {
  match source {
    :category(name) => name.words().filter(id => id != "nothing").map(id => copy id)
    :song(id) => [id]
  }
}

// After `changes_after` look-ups, every song has become a slow male vocal.
data SampleCatalog { asked: List<Text> = [], changes_after: Int? = none }

SampleCatalog is Catalog {
  spec fn codes(self) -> Codebook { sample_codes }
  spec fn has_skipped(self, id: Str) -> Bool { id == "unusable" }

  fn look_up(edit self, id: Str) -> Frozen<Song>? {
    @asked.push(id)
    if id == "unusable" { return none }
    if @changes_after is some(count) and @asked.size > count {
      return Song(id, title: "", artist: id[..1], sound_code: "sm", sample_codes)
        .map(song => Frozen.of(song))
    }

    song_of(id)
  }
}

fn fill_sample(job: Job) -> Filled {
  var catalog = SampleCatalog {}
  fill(job, edit catalog)
}

fn Filled.ids(self) -> List<Text> { @log.slots.map(slot => copy (slot?.id else "-")) }

fn Filled.summary(self) -> Text { @ids().join(" ") }

test "each song of a category plays before any plays again" {
  filled = fill_sample(job_of(rules_of(), List.filled(7, "Afm Bfm Cfm")))
  expect filled.summary() == "Afm Bfm Cfm Afm Bfm Cfm Afm" and filled.gaps == []
}

test "a song that's passed over keeps its place at the front" {
  filled = fill_sample(job_of(rules_of(tempo: 1), List.filled(6, "Afm Bfm Csm Dsm")))
  expect filled.summary() == "Afm Csm Bfm Dsm Afm Csm"
}

test "a song isn't looked up until its turn comes" {
  var catalog = SampleCatalog {}
  _ = fill(job_of(rules_of(), List.filled(2, "Afm Bfm Cfm")), edit catalog)
  expect catalog.asked == ["Afm", "Bfm"]
}

test "a slot that no song can fill is left empty, with the rules that blocked it" {
  rules = rules_of(tempo: 1, separation: 1)
  filled = fill_sample(job_of(rules, ["Afm", "Asm Bfi Afi Asi unusable", "Afm"]))
  expect filled.summary() == "Afm - Afm"
  expect filled.gaps
    == [Gap { at: 1, usable_songs: 4, ruled_out: [(:artist_separation, 3), (:tempo_run, 2)] }]
}

test "a category with no usable song leaves its slots empty" {
  filled = fill_sample(job_of(rules_of(), [each("nothing", "unusable"), "Afm"]))
  expect filled.summary() == "- Afm"
  expect filled.gaps == [Gap { at: 0, usable_songs: 0, ruled_out: [] }]
}

test "a song that changes on the server is either played or named with its rule" {
  // The library fetches a song again once it has forgotten it.
  var catalog = SampleCatalog { changes_after: each(1..8) }
  filled = fill(job_of(rules_of(tempo: 1), ["Afm", "Bfm"], max_steps_back: 0), edit catalog)
  if filled.log.slots[1] is some(song) {
    expect song.sound.tempo == "s" and filled.gaps == []
  } else {
    expect filled.gaps == [Gap { at: 1, usable_songs: 1, ruled_out: [(:tempo_run, 1)] }]
  }
}

// ## Going back

test "an earlier choice is changed to fill a blocked slot" {
  expect fill_sample(job_of(rules_of(tempo: 1), ["Afm Bsm", "Cfm"])).summary() == "Bsm Cfm"
  expect fill_sample(job_of(rules_of(voice: 2), ["Afm Bfi", "Cfm", "Dfm"])).summary()
    == "Bfi Cfm Dfm"
}

test "each slot that's reopened is one step, and those between aren't varied" {
  slots: List<Text> = ["Afm Bfm", "Cfm Dfm Efm", "Ffm Gfm Hfm", "Afm"]
  rules = rules_of(separation: 3)
  expect fill_sample(job_of(rules, slots, max_steps_back: 3)).summary() == "Bfm Cfm Ffm Afm"
  expect fill_sample(job_of(rules, slots, max_steps_back: each(0..3))).summary() == "Afm Cfm Ffm -"
}

test "going back finds the one slot that can change, however many had a part" {
  free = each(0..8)
  ids: List<Text> = ["Afm", "Bfm", "Cfm", "Dfm", "Efm", "Ffm", "Gfm", "Hfm"]
  var slots = ids + [ids.join(" ")], expected = ids + [ids[free]]
  slots[free] = "{ids[free]} Zfm"
  expected[free] = "Zfm"
  expect fill_sample(job_of(rules_of(separation: 8), slots)).ids() == expected
}

test "one step gets past any number of songs that would block the slot in the same way" {
  (rules, songs) = each(
    (rules_of(tempo: 1), "Afm Bfi Cfm Dsi"),
    (rules_of(voice: 1), "Afm Bsm Cfm Dsi"),
    (rules_of(separation: 1), "Efm Esm Efi Dsi"),
  )
  expect fill_sample(job_of(rules, [songs, "Efm"], max_steps_back: 1)).summary() == "Dsi Efm"
}

test "when the limit runs out, the earlier choices and their rotation stand" {
  first = "Afi Bsm Esi Dsi"
  slots: List<Text> = [first, "Efm", "nothing", first]
  rules = rules_of(tempo: 1, voice: 1, separation: 1)
  expect fill_sample(job_of(rules, slots, max_steps_back: 3)).summary() == "Dsi Efm - Afi"

  filled = fill_sample(job_of(rules, slots, max_steps_back: 2))
  expect filled.summary() == "Afi - - Bsm"
  expect filled.gaps[0] == Gap { at: 1, usable_songs: 1, ruled_out: [(:tempo_run, 1)] }
}

test "each blocked slot gets the whole limit" {
  slots: List<Text> = ["Afm Bsm", "Cfm", "nothing", "Dfm Esm", "Cfm"]
  expect fill_sample(job_of(rules_of(tempo: 1), slots, max_steps_back: 1)).summary()
    == "Bsm Cfm - Esm Cfm"
}

test "going back passes over an empty slot, which is still reported" {
  filled = fill_sample(job_of(rules_of(separation: 2), ["Afm Bfm", "nothing", "Afm"]))
  expect filled.summary() == "Bfm - Afm" and filled.gaps.map(gap => gap.at) == [1]
}

test "a slot that was given up is filled if a later change frees it" {
  slots: List<Text> = ["Afm Bsi", "Cfm Dsm Gsi", "Gfm"]
  rules = rules_of(tempo: 2, voice: 2, separation: 3)
  expect fill_sample(job_of(rules, slots, max_steps_back: 3)).summary() == "Afm Cfm -"

  filled = fill_sample(job_of(rules, slots + ["Asi"], max_steps_back: 3))
  expect filled.summary() == "Bsi Cfm Gfm Asi" and filled.gaps == []
}

// ## After last week

test "a slot that last week blocks is left empty and reported, with no step back" {
  var catalog = SampleCatalog {}
  job = job_of(rules_of(separation: 2), ["Bfm Cfm", "Afm", "Afm"], after: "Afm")
  filled = fill(job, edit catalog)
  expect filled.summary() == "Bfm - Afm" and not catalog.asked.has("Cfm")
  expect filled.gaps == [Gap { at: 1, usable_songs: 1, ruled_out: [(:artist_separation, 1)] }]
}

test "going back changes only the new part of a run that began last week" {
  rules = rules_of(tempo: 3)
  expect fill_sample(job_of(rules, ["Cfm Dsm", "Efm"], max_steps_back: 1, after: "Afm Bfm"))
      .summary()
    == "Dsm Efm"
  expect fill_sample(job_of(rules, ["Cfm", "Efm"], after: "Afm Bfm")).summary() == "Cfm -"
  expect fill_sample(job_of(rules, ["Dfm", "Efm"], after: "Afm Bfm Cfm")).summary() == "- Efm"
}

// ## Slots that name their songs

test "a named song takes no turn in a category that lists it" {
  gold = "Afm Bfm Cfm"
  expect fill_sample(job_of(rules_of(), ["=Afm", gold, gold, "=Cfm", gold])).summary()
    == "Afm Afm Bfm Cfm Cfm"
}

test "going back makes room for a named song, or else its slot is left empty" {
  rules = each(rules_of(tempo: 1), rules_of(voice: 1), rules_of(separation: 1))
  slots: List<Text> = ["Afm Bsi", "=Afm"]
  expect fill_sample(job_of(rules, slots, max_steps_back: 1)).summary() == "Bsi Afm"
  expect fill_sample(job_of(rules, slots, max_steps_back: 0)).summary() == "Afm -"
}

test "going back over a named song is a step, and leaves it in its slot" {
  slots: List<Text> = ["Afm Bsm", "=Tfm", "Cfm"]
  rules = rules_of(tempo: 2)
  expect fill_sample(job_of(rules, slots, max_steps_back: 2)).summary() == "Bsm Tfm Cfm"
  expect fill_sample(job_of(rules, slots, max_steps_back: 1)).summary() == "Afm Tfm -"
}

test "a named song is blocked by another, by itself and by last week" {
  rules = rules_of(separation: 1)
  filled = fill_sample(job_of(rules, ["=Tfm", each("=Tfm", "=Tsi")]))
  expect filled.summary() == "Tfm -"
  expect filled.gaps == [Gap { at: 1, usable_songs: 1, ruled_out: [(:artist_separation, 1)] }]
  expect fill_sample(job_of(rules, ["=Tfm", "=Tfm"], after: "Tsi")).summary() == "- Tfm"
}

// ## Generated jobs

type SmallCategory = List<SmallSong> where it.size <= 4
type CategoryNumber = Int where 0 <= it <= 3
type SmallSlot = category(CategoryNumber) | song(SmallSong)
type SmallSlots = List<SmallSlot> where it.size <= 12

data SmallJob {
  rules: SmallRules,
  rows: SmallRows,
  categories: [SmallCategory; 4],
  slots: SmallSlots,
}

fn SmallJob.after(self) -> List<Text> { @rows.map(row => row.id()) }

fn SmallJob.job(self, max_steps_back: Int) -> Job {
  names = @categories.map(songs => if songs.is_empty() {
    "nothing"
  } else {
    songs.map(song => song.id()).join(" ")
  })

  slots = @slots.map(slot => match slot {
    :category(number) => names[number]
    :song(song) => "={song.id()}"
  })

  job_of(@rules, slots, max_steps_back, @after().join(" "))
}

// Expects that the log obeys the rules, that each song is from its slot's source, and that each
// empty slot is reported truthfully and has no song that would fit.
fn expect_sound(job: Job, filled: Filled, after: [Text]) {
  ids = filled.ids()
  expect ids.size == job.slots.size and obeys(job.rules, ids, after)

  var gaps = List<Gap>()
  for at, id in ids {
    candidates = ids_in(job.slots[at])
    if id != "-" {
      expect candidates.has(id)
      continue
    }

    logs = candidates.map(candidate => ids[..at] + [candidate])
    expect not logs.any(log => obeys(job.rules, log, after))
    ruled_out = Rule.all
      .map(rule => (rule, logs.count(log => is_broken(rule, job.rules, log, after))))
      .filter(((_, count)) => count > 0)
      .sorted_by(((_, count)) => -count)
    gaps.push(Gap { at, usable_songs: candidates.size, ruled_out })
  }

  expect filled.gaps == gaps
}

test "any log obeys the rules, and reports just its empty slots" (
  small: SmallJob,
  max_steps_back: u8,
) {
  job = small.job(max_steps_back)
  expect_sound(job, fill_sample(job), small.after())
}

test "a song that wasn't played last week gets its first turn before any that was" (
  small: SmallJob,
  played: List<SmallSong>,
  max_steps_back: u8,
) {
  // Each category gets its own ids, so that a look-up shows whose turn it was.
  plain = small.job(max_steps_back)
  var song_ids = Map<Category, List<Text>>(), rows = List<Row>()
  for category, ids in plain.song_ids {
    song_ids[category] = Set.of(ids.map(id => "{id} in {category}")).keys()
    for song in played.last_items(3) {
      id = "{song.id()} in {category}"
      rows.push(Row(category, id, artist: id[..1], sound_code: id[1..3], sample_codes))
    }
  }

  var catalog = SampleCatalog {}
  _ = fill(Job { ..plain, song_ids, last_week: LastWeek(rows) }, edit catalog)
  for _, ids in song_ids {
    rested = ids.filter(id => not rows.any(row => row.song_id == id))
    first_turns = Set.of(catalog.asked.filter(id => ids.has(id))).keys()
    expect first_turns.first_items(rested.size).all(id => rested.has(id))
  }
}

// Tries every way to fill the rest of the log.
fn can_be_finished(job: Job, ids: [Text], after: [Text]) -> Bool {
  if not obeys(job.rules, ids, after) { return false }
  next = job.slots.get(ids.size) else return true
  ids_in(next).any(id => can_be_finished(job, ids + [id], after))
}

test "with no limit, a log is full whenever a full one exists" (seed: u32) {
  // Generated lists are mostly too short to need going back, so this draws fuller ones.
  has_named = each(false, true)
  var rng = random.new(seed)
  for _ in 0..20 {
    rules = rules_of(tempo: 1 + rng.below(3), voice: 1 + rng.below(3), separation: rng.below(4))
    categories = List.filled_by(4, _ => List.filled_by(3, _ => random_id(edit rng)).join(" "))
    slots = List.filled_by(9, _ => categories[rng.below(4)])
    rows = List.filled_by(1 + rng.below(4), _ => random_id(edit rng))
    some_named = slots.map(slot => if rng.below(4) == 0 { "={slot[..3]}" } else { slot })
    for after in [rows[..0], rows[..]] {
      job = job_of(
        rules,
        if has_named { some_named } else { slots },
        max_steps_back: Int.max_value(),
        after.join(" "),
      )
      filled = fill_sample(job)
      expect_sound(job, filled, after)
      expect filled.gaps.is_empty() == can_be_finished(job, [], after)

      limited = Job { ..job, max_steps_back: rng.below(12) }
      expect_sound(limited, fill_sample(limited), after)
    }
  }
}

test "more songs that the rules can't tell from the others never cost a slot" (seed: u32) {
  var rng = random.new(seed)
  for _ in 0..20 {
    // Each rule is off in a third of the jobs.
    rules = rules_of(
      tempo: [1, 2, 99][rng.below(3)],
      voice: [1, 2, 99][rng.below(3)],
      separation: rng.below(3),
    )
    max_steps_back = rng.below(8)

    // Each slot has its own category, so that the rotations don't come into it.
    categories = List.filled_by(9, at => List.filled_by(3, _ => "{random_id(edit rng)}{at}"))
    padded = categories.map(ids => ids.flat_map(id => [id, look_alike(id, rules, edit rng)]))
    plain_job = job_of(rules, categories.map(ids => ids.join(" ")), max_steps_back)
    padded_job = job_of(rules, padded.map(ids => ids.join(" ")), max_steps_back)
    expect fill_sample(padded_job).ids() == fill_sample(plain_job).ids()
  }
}

// Returns another song, which only differs in what no rule that's on looks at.
fn look_alike(id: Str, rules: Rules, edit rng: random.Rng) -> Text {
  other = random_id(edit rng)
  artist = if rules.artist_separation == 0 { other[..1] } else { id[..1] }
  tempo = if rules.max_tempo_run == 99 { other[1..2] } else { id[1..2] }
  voice = if rules.max_voice_run == 99 { other[2..3] } else { id[2..3] }
  "{artist}{tempo}{voice}{id[3..]}-again"
}

fn random_id(edit rng: random.Rng) -> Text {
  artist = Artist.all[rng.below(4)]
  SmallSong { artist, is_fast: rng.below(2) == 0, is_male: rng.below(2) == 0 }.id()
}

// ## Weeks in a row

type RunLength = Int where 1 <= it <= 3
type SongCount = Int where 1 <= it <= 20
type SlotCount = Int where 2 <= it <= 12

// A list of `song_count` fast songs and then as many slow ones, for weeks of `slot_count` slots.
data EvenList { tempo: RunLength, voice: RunLength, song_count: SongCount, slot_count: SlotCount }

// Fills many weeks, each going on from the one before, and returns the songs that none of them had.
fn EvenList.never_played(self) -> List<Text> {
  ids = ["fi", "sm"].flat_map(code => List.filled_by(@song_count, at => "A{code}{at}"))
  job = job_of(rules_of(@tempo, @voice), List.filled(@slot_count, ids.join(" ")))
  var rows = List<Row>(), played = Set<Text>()
  for _ in 0..2 * ids.size {
    week = fill_sample(Job { ..job, last_week: LastWeek(rows) }).ids()
    rows = week.map(id => Row(ids.join(" "), id, id[..1], id[1..3], sample_codes))
    played.extend(week)
  }

  ids.filter(id => not played.has(id))
}

// The bookmarks can lead into a cycle that leaves a song out, as README.md warns. These are the
// only even lists for which they do.
const known_cycles: List<EvenList> = [
  EvenList { tempo: 2, voice: 2, song_count: 17, slot_count: 11 },
  EvenList { tempo: 2, voice: 3, song_count: 17, slot_count: 11 },
  EvenList { tempo: 3, voice: 2, song_count: 17, slot_count: 11 },
]

test "weeks in a row play all of an even list, unless it's one of the known cycles" (
  list: EvenList,
) {
  expect list.never_played().is_empty() == not known_cycles.has(list)
}

test "each known cycle leaves out just the last slow song" {
  expect each(known_cycles).never_played() == ["Asm16"]
}
