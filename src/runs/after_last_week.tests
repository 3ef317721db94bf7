// With --after, the rotations and the rules go on from last week's log.
import server/scenarios { CommandResult, Peers, read_file, run_command, write_file }
import ../main { all_filled, command, next_week, played, saved_ids, with_station, write_last_week }
import ../samples { Artist }
import ./fake_library { FakeLibrary, list_songs, set_song }
import ./station_file { TestStation, gold, station_of }

with scenarios, Peers = FakeLibrary()

fn by_hand(artist: Str, code: Str) -> Text { "gold,,,{artist},{code}" }

fn expect_next_week(ids: Str) {
  expect run_command(next_week) == CommandResult { stdout: all_filled }
  expect saved_ids().join(" ") == ids
}

// Fills the week that starts on this day of 2027, going on from the log that was just saved.
fn expect_following_week(day: Str, ids: Str) {
  write_file("last.csv", read_file("log.csv") else panic("it was just saved"))
  count = ids.words().count()
  expect run_command(next_week.replace("01-11", day))
    == CommandResult { stdout: "Filled {count} of {count} slots.\n" }
  expect saved_ids().join(" ") == ids
}

// ## The rotations

test "three weeks in a row work through a category" {
  with_station(() => {
    expect run_command(command).exit_code == 0 and saved_ids() == ["a", "b", "c"]
    for (day, ids) in [("01-18", "d e a"), ("01-25", "b c d")] {
      requests = Peers.requests.size
      expect_following_week(day, ids)
      expect Peers.requests.size == requests + 4
    }
  })
}

test "a slow song at the end of the list doesn't keep the fast ones before it from their turns" {
  with_station(() => {
    list_songs("gold", ["a", "b", "c", "d", "e", "f"])
    for id in ["a", "b", "c", "d", "e"] { set_song(id, "Artist {id}", "FF") }
    set_song("f", "Artist f", "SM")

    expect run_command(command).exit_code == 0 and saved_ids() == ["a", "b", "f"]
    weeks = [("01-18", "c d f"), ("01-25", "a e f"), ("02-01", "b c f"), ("02-08", "a d f")]
    for (day, ids) in weeks { expect_following_week(day, ids) }
  })
}

// The owner has accepted this, and README.md warns of it.
test "the bookmarks can pass a song over week after week, though every artist is different" {
  with_station(TestStation { ..station_of([gold, gold]), tempo_run: 1 }, () => {
    list_songs("gold", ["a", "b", "c", "d"])
    set_song("b", "The Larks", "FF")  // Now only d is slow.

    expect run_command(command) == CommandResult { stdout: "Filled 2 of 2 slots.\n" }
    expect saved_ids() == ["a", "d"]
    for (day, ids) in [("01-18", "b d"), ("01-25", "a d"), ("02-01", "b d")] {
      expect_following_week(day, ids)
    }
  })
}

test "a rotation goes on from the bookmark, and then by each song's last play" {
  cases: List<(List<Text>, Text)> = [
    ([], "a b c"),
    ([played("c"), played("d")], "e a b"),
    ([played("c"), played("d"), "gold,z,,Guest,SM"], "e a b"),
    ("e d c b a d".words().map(id => played(id)), "e c b"),
    ([played("c").replace("gold", "hits")], "a b d"),
  ]
  (rows, ids) = each(cases)
  with_station(() => {
    _ = write_last_week(rows)
    expect_next_week(ids)
    expect not Peers.asked_for.has("z") and not Peers.asked_for.has("hits")
  })
}

test "a song that was named last week counts as played, and isn't the bookmark" {
  with_station(() => {
    _ = write_last_week([played("c"), played("a").replace("gold", "song a")])
    expect_next_week("d e b")
  })
}

// ## The rules

test "a row that was filled by hand counts as it's written" {
  (guest, other) = (by_hand("Guest", "FF"), by_hand("Other", "FF"))
  cases: List<(List<Text>, Text)> = [
    ([guest, other], "b a c"),
    ([guest, other, guest], "b a c"),
    ([guest, other, by_hand("", "")], "a b c"),
    ([by_hand("THE  OWLS", "")], "b a c"),
  ]
  (rows, ids) = each(cases)
  with_station(() => {
    _ = write_last_week(rows)
    expect_next_week(ids)
  })
}

test "a code that the station doesn't define counts as blank, and is mentioned once" {
  with_station(() => {
    _ = write_last_week([by_hand("Guest", "FF")] + List.filled(each(1, 2), by_hand("Other", "ff")))
    expect run_command(next_week) == CommandResult {
      stdout: all_filled,
      stderr: "logfill: in last week's log, row 3: the station hasn't defined the sound code \"ff\", so it counts as blank\n",
    }

    expect saved_ids() == ["a", "b", "c"]
  })
}

test "a slot that last week's log blocks is reported like any other" {
  with_station(() => {
    list_songs("gold", ["a"])
    last_log = write_last_week([played("a")])
    result = run_command(next_week)
    expect result.exit_code == 1
      and result.stderr == ""
      and result.stdout.lines() == [
        "mon 2027-01-11 00:00 gold: blocked by artist separation (1 of 1 song)",
        "mon 2027-01-11 00:40 gold: blocked by artist separation (1 of 1 song)",
        "Filled 1 of 3 slots.",
      ]

    expect saved_ids() == ["", "a", ""] and read_file("last.csv") == last_log
  })
}

test "a log that a spreadsheet saved again still counts" {
  (artist, cell) = each(("-M-", "'-M-"), ("'Til Tuesday", "'Til Tuesday"))
  with_station(() => {
    set_song("a", artist, "FF")
    write_file(
      "last.csv",
      """
        artist,notes,time,date,sound_code,song_id,category
        Guest,"asked for, twice",9:05,1/4/2027,SM,,gold
        {cell},,23:40:00,{each("1/10/2027", "10/01/2027")},FF,,gold
        ,,,,,,
        """,
    )
    expect_next_week("b a c")
  })
}
