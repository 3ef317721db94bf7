// How songs are chosen: by their turns, under the three rules, and by going back.
import server/scenarios { CommandResult, Peers, run_command }
import ../main { all_filled, changed_monday, command, saved_ids, saved_rows, with_station }
import ./fake_library { FakeLibrary, list_songs, set_song }
import ./station_file { across_midnight, category, gold, station_of }

with scenarios, Peers = FakeLibrary()

test "a song's play in one category takes no turn in another" {
  with_station(station_of([gold, category("hits"), category("hits")]), () => {
    list_songs("gold", ["a", "c"])
    list_songs("hits", ["a", "b", "c"])
    expect run_command(command) == CommandResult { stdout: all_filled }
    expect saved_ids() == ["a", "b", "a"]
    expect Peers.requests.size == 4 and Peers.asked_for.keys() == ["gold", "hits", "a", "b"]
  })
}

test "each rule holds across midnight, and is named when it blocks a slot" {
  (tuesday, rule) = each(("bFM", "tempo run"), ("bSF", "voice run"), ("aSM", "artist separation"))
  with_station(across_midnight("aFF", tuesday), () => {
    reason = "blocked by {rule} (1 of 1 song)"
    expect run_command(command) == CommandResult {
      exit_code: 1,
      stdout: "tue 2027-01-12 00:00 {tuesday}: {reason}\nFilled 1 of 2 slots.\n",
    }

    expect saved_rows()[1] == "2027-01-12,tue,00:00,{tuesday},,,,,,,{reason}"
  })
}

test "names that differ in their quotes or their i's are kept apart, but other accents aren't" {
  (first, second, ids) = each(
    ("«Кино»", `"Кино"`, "a  b"),
    ("\u{201a}Til Tuesday", "'Til Tuesday", "a  b"),
    ("Barış Manço", "BARIŞ MANÇO", "a  b"),
    ("Nilüfer", "NİLÜFER", "a  b"),
    ("Barış Manço", "Baris Manco", "a b a"),
  )
  with_station(() => {
    list_songs("gold", ["a", "b"])
    set_song("a", first, "FF")
    set_song("b", second, "SM")
    result = run_command(command)
    expect saved_ids().join(" ") == ids
    expect result.stdout.contains("00:20 gold: blocked by artist separation") == (ids == "a  b")
  })
}

test "it goes back across midnight to fill the week" {
  with_station(across_midnight("aFF+bSM", "cFF"), () => {
    expect run_command(command) == CommandResult { stdout: "Filled 2 of 2 slots.\n" }
    expect saved_rows() == changed_monday
  })
}

test "it goes back no further than the station's limit" {
  with_station(across_midnight("aFF+bSF+dSM", "cFF"), () => {
    expect run_command(command).exit_code == 1
    expect saved_ids() == ["aFF", ""]
  })
}
