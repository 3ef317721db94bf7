import time
import ./samples { hand_filled, rules_of, sample_codes, song_of }
import ./songs { Song }

fn monday_slots(count: Int) -> List<Slot> {
  date = time.Date.read("2027-01-11") else panic("that's a date")
  List.filled_by(count, at => Slot { date, hour: 6, minute: at * 5, source: :category("gold") })
}

test "the log has a row for each slot, and says why one is empty" {
  var filled = Filled(rules_of(tempo: 1), hand_filled(""))
  expect filled.try_add(song_of("Afm"))
  filled.leave_empty([song_of("Bfm")])
  expect log_csv(monday_slots(2), filled).split_text("\r\n").list() == [
    "\u{feff}date,day,time,category,song_id,title,artist,sound_code,tempo,voice,why_empty",
    "2027-01-11,mon,06:00,gold,Afm,Song Afm,A,fm,f,m,",
    "2027-01-11,mon,06:05,gold,,,,,,,blocked by tempo run (1 of 1 song)",
    "",
  ]
}

test "a title can't add a row or run as a formula" {
  var filled = Filled(rules_of(), hand_filled(""))
  song = Song("1", "=1+1", "Earth, \"Wind\"\n& Fire", "fm", sample_codes) else panic("fm is a code")
  expect filled.try_add(Frozen.of(song))
  rows = csv.rows(log_csv(monday_slots(1), filled).trim_prefix("\u{feff}"), ',')
  expect rows.size == 2 and rows[1][5] == "'=1+1" and rows[1][6] == song.artist
}

test "the summary lists each empty slot with its rules" {
  gaps = [
    Gap { at: 1, usable_songs: 0, ruled_out: [] },
    Gap { at: 2, usable_songs: 4, ruled_out: [(:artist_separation, 3), (:voice_run, 2)] },
  ]
  expect summary(monday_slots(3), gaps).lines() == [
    "mon 2027-01-11 06:05 gold: the category has no usable song",
    "mon 2027-01-11 06:10 gold: blocked by artist separation (3 of 4 songs) and voice run (2 of 4 songs)",
    "Filled 1 of 3 slots.",
  ]
}

test "a slot that all three rules blocked names them all" {
  var filled = Filled(rules_of(tempo: 1, voice: 1, separation: 1), hand_filled(""))
  expect filled.try_add(song_of("Afm"))
  filled.leave_empty(["Afm", "Asm", "Asi"].map(id => song_of(id)))
  expect reason_for(filled.gaps[0], :category("gold"))
    == "blocked by artist separation (3 of 3 songs) and voice run (2 of 3 songs) and tempo run (1 of 3 songs)"
}

test "a category or an id can't add a line to the summary, or send the terminal a command" {
  name = "gold\n\u{1b}[2J"
  slot = Slot { ..monday_slots(1)[0], source: each(Source.category(name), Source.song(name)) }
  text = summary([slot], [Gap { at: 0, usable_songs: 0, ruled_out: [] }])
  expect text.lines().size == 2 and not text.contains("\u{1b}")
}

test "large counts are all written with commas" {
  slots = List.filled(2000, monday_slots(1)[0])
  expect summary(slots, [Gap { at: 0, usable_songs: 1200, ruled_out: [(:tempo_run, 1200)] }])
      .lines()
    == [
      "mon 2027-01-11 06:00 gold: blocked by tempo run (1,200 of 1,200 songs)",
      "Filled 1,999 of 2,000 slots.",
    ]
}

test skipped_song {
  "7", :not_found                 => `skipped song "7": the library server has no such song`
  "7", :no_artist                 => `skipped song "7": it has no artist`
  "7", :no_sound_code             => `skipped song "7": it has no sound code`
  "7", :undefined_sound_code("X") => `skipped song "7": the station hasn't defined its sound code, "X"`
}
