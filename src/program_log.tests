import ./samples { SmallRules, SmallSong, is_broken, obeys, rules_of, song_of }

fn log_of(rules: Rules, ids: Str) -> ProgramLog {
  var log = ProgramLog(rules)
  for id in ids.words() {
    if id == "-" { log.add_empty() } else { expect log.try_add(song_of(id)) }
  }

  log
}

fn broken_by(rules: Rules, ids: Str, next: Str) -> List<Rule> {
  log = log_of(rules, ids)
  Rule.all.filter(rule => log.would_break(rule, song_of(next).value))
}

test "a run may reach its limit, but not pass it" {
  rules = rules_of(tempo: 2, voice: 3)
  expect broken_by(rules, "Afm", "Bfm") == []
  expect broken_by(rules, "Afm Bfm", "Cfm") == [:tempo_run]
  expect broken_by(rules, "Afm Bfm", "Csm") == []
  expect broken_by(rules, "Afm Bfm Csm", "Dsm") == [:voice_run]
  expect broken_by(rules, "Asm Bfm Cfm", "Dfm") == [:tempo_run, :voice_run]
}

test "the separation counts the slots between two songs" {
  rules = rules_of(separation: 2)
  expect broken_by(rules, "Afm Bfm", "Asi") == [:artist_separation]
  expect broken_by(rules, "Afm Bfm Cfm", "Asi") == []
  expect broken_by(rules_of(separation: 0), "Afm", "Asi") == []
}

test "an artist is the same in any case" {
  expect broken_by(rules_of(separation: 1), "Afm", "asi") == [:artist_separation]
}

test "an empty slot ends a run, and counts toward the separation" {
  expect broken_by(rules_of(tempo: 1, voice: 1, separation: 1), "Afm -", "Afm") == []
  expect broken_by(rules_of(separation: 2), "Afm -", "Afm") == [:artist_separation]
}

test "the largest limits don't overflow" {
  most = Int.max_value()
  expect broken_by(rules_of(most, most, most), "Afm Bfm", "Afm") == [:artist_separation]
}

type Step = add(SmallSong) | add_empty | remove_last

test "checking one song agrees with counting the whole log" (rules: SmallRules, steps: List<Step>) {
  var log = ProgramLog(rules), model = List<Text>()
  for step in steps {
    match step {
      :add(small) => {
        song = song_of(small.id())
        longer = model + [small.id()]
        for rule in Rule.all {
          expect log.would_break(rule, song.value) == is_broken(rule, rules, longer)
        }

        expect log.try_add(song) == obeys(rules, longer)
        if obeys(rules, longer) { model = longer }
      }
      :add_empty => {
        log.add_empty()
        model.push("-")
      }
      :remove_last => {
        log.remove_last()
        _ = model.pop()
      }
    }

    expect log.slots.map(slot => copy (slot?.id else "-")) == model
  }
}
