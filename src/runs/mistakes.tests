// A mistake in what the user gave is refused before any request.
import json
import server/scenarios { Peers, read_file, run_command, write_file }
import ../main { command, expect_refusal, log_heading, next_week, with_station }
import ./fake_library { FakeLibrary }
import ./station_file { TestClock, TestStation, across_midnight, category, gold, song, station_of }

with scenarios, Peers = FakeLibrary()

test "a mistake in the command or the station file is refused before any request" {
  (arguments, message) = each(
    ("x.json --week 2027-01-11 --out log.csv", "no such file"),
    ("empty.json --week 2027-01-11 --out log.csv", "in the station file"),
    ("station.json --week 2027-02-30 --out log.csv", "--week"),
    ("station.json --week 9999-12-26 --out log.csv", "too late for a whole week"),
    ("station.json --week 2027-01-11 --out ./station.json", "--out is the station file"),
    ("LIBRARY_URL= {command}", "LIBRARY_URL"),
    ("LIBRARY_URL=library {command}", "LIBRARY_URL"),
  )
  with_station(across_midnight("aFF", "bSM"), () => {
    write_file("empty.json", "\{}")
    expect_refusal(run_command(arguments), saying: message)
  })
}

test "a misspelled tempo, a clock that gets no hour or a minute that's given twice is refused" {
  misspelled: List<(Text, Text, Text)> = [("FF", "fast", "female"), ("SM", "Slow", "male")]
  every_hour = TestClock { days: none, hours: none, minutes: [0, 30], slots: [gold, gold] }
  saturday = TestClock { days: ["sat"], hours: [9], slots: [gold] }
  same_minute = TestClock { days: none, hours: none, minutes: [0, 20, 20] }
  (station, message) = each(
    (TestStation { sound_codes: misspelled }, `sound code "SM"`),
    (TestStation { clocks: [every_hour, saturday] }, `"clocks[1]" gets no hour`),
    (TestStation { clocks: [same_minute] }, "no minute twice"),
  )
  with_station(station, () => expect_refusal(run_command(command), saying: message))
}

test "a slot needs either a category or a song, whose id is text that isn't blank" {
  one_of_them = `"clocks[0].slots[1]": must have a category or a song, but not both`
  (fields, message) = each(
    (song("t").text("category", "gold"), one_of_them),
    (json.object(), one_of_them),
    (song(" "), `"clocks[0].slots[1].song": can't be blank`),
    (song(""), `"clocks[0].slots[1].song": can't be blank`),
    (json.object().int("song", 12), `"clocks[0].slots[1].song": must be a string`),
    (json.object().raw("song", "null"), `"clocks[0].slots[1].song": is null`),
    (category("gold").raw("song", "null"), `"clocks[0].slots[1].song": is null`),
    (song("t").raw("category", "null"), `"clocks[0].slots[1].category": is null`),
  )
  with_station(station_of([gold, fields, gold]), () => {
    result = run_command(command)
    expect_refusal(result)
    expect result.stderr == "logfill: in the station file, {message}\n"
  })
}

test "a mistake in last week's log is refused after the station file's, and before LIBRARY_URL's" {
  (dawn, dusk) = ("gold,a,Dawn,The Owls,FF,fast,female,", "gold,b,Dusk,The Larks,SM,slow,male,")
  six_columns = "date,time,category,song_id,artist,sound_code"
  good = "{log_heading}\r\n2027-01-10,sun,23:40,{dawn}\r\n"
  (arguments, last_log, message) = each(
    (
      copy next_week,
      "{log_heading}\r\n2027-01-03,sun,23:40,{dawn}\r\n2027-01-04,mon,00:00,{dusk}\r\n",
      `row 2: the date "2027-01-03"`,
    ),
    (
      copy next_week,
      "{log_heading}\r\n2027-01-04,mon,00:40,{dusk}\r\n2027-01-04,mon,00:20,{dawn}\r\n",
      "row 3: 2027-01-04 00:20",
    ),
    (
      copy next_week,
      "date,time,category,song_id,artist\r\n2027-01-10,23:40,gold,a,The Owls\r\n",
      "sound_code",
    ),
    (
      copy next_week,
      "{six_columns}\r\n2027-01-10,6:00,gold,a,The Owls,FF\r\n,,,,,\r\n"
        + "2027-01-10,6:05 PM,gold,b,The Larks,SM\r\n",
      `row 4: the time "6:05 PM"`,
    ),
    (
      copy next_week,
      "{six_columns},artist\r\n2027-01-10,23:40,gold,a,The Owls,FF,The Larks\r\n",
      `more than one column "artist"`,
    ),
    (next_week.replace("log.csv", "./last.csv"), good, "--out is last week's log"),
    (next_week.replace("last.csv", "x.csv"), good, "no such file"),
    (next_week.replace("station.json", "last.csv"), "", "in the station file"),
  )
  with_station(() => {
    write_file("last.csv", last_log)
    expect_refusal(run_command("{each("", "LIBRARY_URL= ")}{arguments}"), saying: message)
    expect read_file("last.csv") == last_log
  })
}
