import ./samples {
  SmallRows, SmallRules, SmallSong, hand_filled, is_broken, obeys, rules_of, song_of,
}

fn log_of(rules: Rules, ids: Str, after: Str) -> ProgramLog {
  var log = ProgramLog(rules, hand_filled(after))
  for id in ids.words() {
    if id == "-" { log.add_empty() } else { expect log.try_add(song_of(id)) }
  }

  log
}

fn broken_by(rules: Rules, ids: Str, next: Str, after: Str = "") -> List<Rule> {
  log = log_of(rules, ids, after)
  Rule.all.filter(rule => log.would_break(rule, song_of(next).value))
}

test "a run may reach its limit, but not pass it" {
  rules = rules_of(tempo: 2, voice: 3)
  expect broken_by(rules, "Afm", "Bfm") == []
  expect broken_by(rules, "Afm Bfm", "Cfm") == [:tempo_run]
  expect broken_by(rules, "Afm Bfm", "Csm") == []
  expect broken_by(rules, "Afm Bfm Csm", "Dsm") == [:voice_run]
  expect broken_by(rules, "Asm Bfm Cfm", "Dfm") == [:tempo_run, :voice_run]
}

test "the separation counts the slots between two songs" {
  rules = rules_of(separation: 2)
  expect broken_by(rules, "Afm Bfm", "Asi") == [:artist_separation]
  expect broken_by(rules, "Afm Bfm Cfm", "Asi") == []
  expect broken_by(rules_of(separation: 0), "Afm", "Asi") == []
}

test "an artist is the same in any case" {
  expect broken_by(rules_of(separation: 1), "Afm", "asi") == [:artist_separation]
}

test "an empty slot ends a run, and counts toward the separation" {
  expect broken_by(rules_of(tempo: 1, voice: 1, separation: 1), "Afm -", "Afm") == []
  expect broken_by(rules_of(separation: 2), "Afm -", "Afm") == [:artist_separation]
}

test "the largest limits don't overflow" {
  most = Int.max_value()
  expect broken_by(rules_of(most, most, most), "Afm Bfm", "Afm") == [:artist_separation]
  expect broken_by(rules_of(most, most, most), "Bfm", "Afm", after: "Afm") == [:artist_separation]
}

test "the rules count on from last week's rows, which may break them" {
  rules = rules_of(tempo: 2, voice: 3, separation: 2)
  expect broken_by(rules, "", "Cfi", after: "Afm Afm Afm") == [:tempo_run]
  expect broken_by(rules, "Cfm", "Dfm", after: "Asm Bfm") == [:tempo_run, :voice_run]
  expect broken_by(rules, "Bsi", "Afm", after: "Afm") == [:artist_separation]
  expect broken_by(rules, "Bsi Cfi", "Afm", after: "Afm") == []
}

test "a blank code ends both runs though its artist counts, and a blank artist matches nobody" {
  rules = rules_of(tempo: 1, voice: 1, separation: 2)
  expect broken_by(rules, "", "Bfm", after: "Afm B??") == [:artist_separation]
  expect broken_by(rules, "", "Bfm", after: "?fm") == [:tempo_run, :voice_run]
  expect broken_by(rules, "", " fm", after: "Afm -") == []
}

type Step = add(SmallSong) | add_empty | remove_last

test "checking one song agrees with counting the whole log" (
  rules: SmallRules,
  rows: SmallRows,
  steps: List<Step>,
) {
  after = rows.map(row => row.id())
  var log = ProgramLog(rules, hand_filled(after.join(" "))), model = List<Text>()
  for step in steps {
    match step {
      :add(small) => {
        song = song_of(small.id())
        longer = model + [small.id()]
        for rule in Rule.all {
          expect log.would_break(rule, song.value) == is_broken(rule, rules, longer, after)
        }

        expect log.try_add(song) == obeys(rules, longer, after)
        if obeys(rules, longer, after) { model = longer }
      }
      :add_empty => {
        log.add_empty()
        model.push("-")
      }
      :remove_last => {
        log.remove_last()
        _ = model.pop()
      }
    }

    expect log.slots.map(slot => copy (slot?.id else "-")) == model
  }
}
