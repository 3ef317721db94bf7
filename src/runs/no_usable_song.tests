// A week in which no slot has a usable song doesn't replace the old log.
import server/scenarios { CommandResult, Peers, run_command }
import ../main {
  command, expect_old_log_stays, next_week, no_song, played, saved_ids, saved_rows, with_station,
  write_last_week,
}
import ./fake_library { FakeLibrary, birds, list_songs, set_song }
import ./station_file { TestStation, category, gold, song, station_of }

with scenarios, Peers = FakeLibrary()

// ## Weeks that are refused

test "if no record has a code that the station defined, the old log stays" {
  (field, why) = each(
    (`"code": "FF"`, "it has no sound code"),
    (`"sound_code": "ZZ"`, `the station hasn't defined its sound code, "ZZ"`),
  )
  with_station(() => {
    for id, (artist, _) in birds { Peers.script(id, ["\{\"artist\": \"{artist}\", {field}}"]) }
    expect_old_log_stays("{no_song} (skipped song \"a\": {why})")
  })
}

test "if the only category is empty, or lists only an unusable id, the old log stays" {
  with_station(() => {
    list_songs("gold", [])
    expect_old_log_stays("{no_song} (the library server's lists are empty)")

    list_songs("gold", [""])
    expect_old_log_stays(
      "{no_song} (skipped song \"\": its id can't go in a request to the library server)"
    )
  })
}

test "if the only slot names a song whose code isn't defined, the old log stays" {
  with_station(station_of([song("t")]), () => {
    set_song("t", "The Swifts", "ZZ")
    expect_old_log_stays(
      "{no_song} (skipped song \"t\": the station hasn't defined its sound code, \"ZZ\")"
    )
  })
}

// ## Weeks that are still saved

test "an empty category doesn't keep the others' songs from being saved" {
  with_station(station_of([gold, category("hits"), gold]), () => {
    list_songs("hits", [])
    expect run_command(command).exit_code == 1 and saved_ids() == ["a", "", "b"]
  })
}

test "a week whose slots are all blocked by a rule is saved" {
  with_station(TestStation { separation: 3 }, () => {
    list_songs("gold", ["a"])
    _ = write_last_week([played("a")])
    expect run_command(next_week).exit_code == 1 and saved_ids() == ["", "", ""]
    expect saved_rows().all(row => row.ends_with(",blocked by artist separation (1 of 1 song)"))
  })
}

test "a week with no slots is saved" {
  with_station(station_of([]), () => {
    expect run_command(command) == CommandResult { stdout: "Filled 0 of 0 slots.\n" }
    expect saved_rows() == []
  })
}
