// A slot may name its song in place of a category.
import server/scenarios { CommandResult, Peers, run_command }
import ../main { all_filled, command, saved_ids, saved_rows, with_station }
import ./fake_library { FakeLibrary, list_songs }
import ./station_file { TestClock, TestStation, category, gold, song, station_of }

with scenarios, Peers = FakeLibrary()

test "a slot gets the song that it names, which is in no category" {
  with_station(station_of([gold, song("t"), gold]), () => {
    expect run_command(command) == CommandResult { stdout: all_filled }
    expect saved_rows() == [
      "2027-01-11,mon,00:00,gold,a,,The Owls,FF,fast,female,",
      "2027-01-11,mon,00:20,song t,t,,The Swifts,SM,slow,male,",
      "2027-01-11,mon,00:40,gold,b,,The Larks,SM,slow,male,",
    ]
    expect Peers.requests.size == 4
  })
}

test "a named song plays in every hour that follows its clock, and is fetched once" {
  clock = TestClock { days: ["mon", "tue"], slots: [gold, song("t"), gold] }
  with_station(TestStation { clocks: [clock] }, () => {
    expect run_command(command) == CommandResult { stdout: "Filled 6 of 6 slots.\n" }
    expect saved_ids().join(" ") == "a t b c t d" and Peers.requests.size == 6
  })
}

test "no list is asked for on a named song's account" {
  with_station(station_of([song("t")]), () => {
    expect run_command(command) == CommandResult { stdout: "Filled 1 of 1 slot.\n" }
    expect saved_ids() == ["t"] and Peers.requests.size == 1
  })
}

test "a named song keeps its place in a category that lists it" {
  with_station(station_of([song("b"), gold, gold]), () => {
    expect run_command(command) == CommandResult { stdout: all_filled }
    expect saved_ids() == ["b", "a", "b"] and Peers.requests.size == 3
  })
}

test "a named song that a rule blocks is reported like any other" {
  with_station(station_of([song("t"), song("t"), gold]), () => {
    expect run_command(command) == CommandResult {
      exit_code: 1,
      stdout: "mon 2027-01-11 00:20 song t: blocked by artist separation (1 of 1 song)\nFilled 2 of 3 slots.\n",
    }

    expect saved_ids() == ["t", "", "a"]
  })
}

test "a category that's called \"song t\" isn't the song t" {
  with_station(station_of([category("song t"), song("t"), category("song t")]), () => {
    list_songs("song t", ["c", "e"])
    expect run_command(command) == CommandResult { stdout: all_filled }
    expect saved_ids() == ["c", "t", "e"]
  })
}
