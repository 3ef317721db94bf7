// These tests run the real main against a fake library server, on a simulated machine.
import csv
import json
import server/scenarios {
  CommandResult, FakeResponse, Peers, check_all_or_nothing, check_concurrent, peer_address,
  read_file, run_command, write_file,
}
import ./runs/fake_library { FakeLibrary, birds, list_songs, noon, set_song }
import ./runs/station_file { TestStation, across_midnight, category, gold, song, station_of }

with scenarios, Peers = FakeLibrary()

pub const command = "station.json --week 2027-01-11 --out log.csv"
pub const old_log = "last week's log"
pub const all_filled = "Filled 3 of 3 slots.\n"
pub const no_song = "no slot has a usable song"
pub const next_week = "station.json --week 2027-01-11 --after last.csv --out log.csv"

pub const log_heading =
  "date,day,time,category,song_id,title,artist,sound_code,tempo,voice,why_empty"

// Runs the scene on a machine that has the station's file and an old log.
pub fn with_station(station: TestStation = TestStation {}, scene: fn()) {
  variables: [Str] = ["LIBRARY_URL={peer_address("library")}"]
  scenarios.run(
    main,
    autostart: false,
    settings: variables,
    files: [("station.json", station.file()), ("log.csv", old_log)],
    scene,
  )
}

pub fn saved_rows() -> List<Text> {
  saved = read_file("log.csv") else panic("the station starts with a log")
  saved.lines()[1..].map(line => copy line)
}

pub fn saved_ids() -> List<Text> { saved_rows().map(row => csv.rows(row, ',')[0][4]) }

// Expects that the run ended with this exit code, printed no summary and left the old log.
pub fn expect_failure(result: CommandResult, exit_code: Int, saying: Str = "") {
  expect result.exit_code == exit_code and result.stdout == "" and result.stderr.contains(saying)
  expect read_file("log.csv") == old_log
}

// Expects that the usual command fails with exit code 3 and exactly this message.
pub fn expect_old_log_stays(message: Str) {
  result = run_command(command)
  expect_failure(result, exit_code: 3)
  expect result.stderr == "logfill: {message}\n"
}

// Expects that a mistake stops the run before it makes any request.
pub fn expect_refusal(result: CommandResult, saying: Str = "") {
  expect_failure(result, exit_code: 2, saying)
  expect Peers.requests.is_empty()
}

pub const changed_monday: List<Text> = [
  "2027-01-11,mon,23:55,aFF+bSM,bSM,Song bSM,b,SM,slow,male,",
  "2027-01-12,tue,00:00,cFF,cFF,Song cFF,c,FF,fast,female,",
]

// Returns a row of last week's log, from its category to its sound code.
pub fn played(id: Str) -> Text { "gold,{id},,{birds[id].0},{birds[id].1}" }

// Saves these rows as Sunday's, and returns the file's text.
pub fn write_last_week(rows: [Text]) -> Text {
  var text = "\u{feff}{log_heading}\r\n"
  for at, row in rows { text.add("2027-01-10,sun,23:{at.zero_pad(2)},{row},,,\r\n") }
  write_file("last.csv", text)
  text
}

test "it goes back across midnight to fill the week" {
  with_station(across_midnight("aFF+bSM", "cFF"), () => {
    expect run_command(command) == CommandResult { stdout: "Filled 2 of 2 slots.\n" }
    expect saved_rows() == changed_monday
  })
}

test "each rule holds across midnight, and is named when it blocks a slot" {
  (tuesday, rule) = each(("bFM", "tempo run"), ("bSF", "voice run"), ("aSM", "artist separation"))
  with_station(across_midnight("aFF", tuesday), () => {
    reason = "blocked by {rule} (1 of 1 song)"
    expect run_command(command) == CommandResult {
      exit_code: 1,
      stdout: "tue 2027-01-12 00:00 {tuesday}: {reason}\nFilled 1 of 2 slots.\n",
    }

    expect saved_rows()[1] == "2027-01-12,tue,00:00,{tuesday},,,,,,,{reason}"
  })
}

test "it goes back no further than the station's limit" {
  with_station(across_midnight("aFF+bSF+dSM", "cFF"), () => {
    expect run_command(command).exit_code == 1
    expect saved_ids() == ["aFF", ""]
  })
}

test "each song is fetched once, under the station's request limit" {
  with_station(across_midnight("aFF+bSM", "cFF+aFF"), () => {
    expect run_command(command).exit_code == 0
    expect Peers.requests.size == 5
    for at in 2..5 { expect Peers.requests[at] - Peers.requests[at - 2] >= 10s }
  })
}

test "a wait for the request limit may be far longer than a request may take" {
  with_station(TestStation { requests: 1, seconds: 3600 }, () => {
    Peers.script_replies("a", [FakeResponse { body: noon, delay_ms: 9_000 }])
    expect run_command(command) == CommandResult { stdout: all_filled }
    expect Peers.requests.size == 4
    for at in 1..4 { expect Peers.requests[at] - Peers.requests[at - 1] >= 1h }
  })
}

test "a mistake in the command or the station file is refused before any request" {
  (arguments, message) = each(
    ("x.json --week 2027-01-11 --out log.csv", "no such file"),
    ("empty.json --week 2027-01-11 --out log.csv", "in the station file"),
    ("station.json --week 2027-02-30 --out log.csv", "--week"),
    ("station.json --week 9999-12-26 --out log.csv", "too late for a whole week"),
    ("station.json --week 2027-01-11 --out ./station.json", "--out is the station file"),
    ("LIBRARY_URL= {command}", "LIBRARY_URL"),
    ("LIBRARY_URL=library {command}", "LIBRARY_URL"),
  )
  with_station(across_midnight("aFF", "bSM"), () => {
    write_file("empty.json", "\{}")
    expect_refusal(run_command(arguments), saying: message)
  })
}

test "a log that can't be saved is a failure" {
  with_station(across_midnight("aFF", "bSM"), () => {
    result = run_command("station.json --week 2027-01-11 --out missing/log.csv")
    expect_failure(result, exit_code: 4, saying: "can't save the log")
  })
}

test "whatever fails, the log is the old one or the new one" {
  with_station(across_midnight("aFF", "bSM"), () => check_all_or_nothing(command))
}

test "two runs at once leave one whole log" {
  with_station(
    across_midnight("aFF", "bSM"),
    () => check_concurrent(command, command.replace("01-11", "01-18")),
  )
}

test "a mistake in last week's log is refused after the station file's, and before LIBRARY_URL's" {
  (dawn, dusk) = ("gold,a,Dawn,The Owls,FF,fast,female,", "gold,b,Dusk,The Larks,SM,slow,male,")
  good = "{log_heading}\r\n2027-01-10,sun,23:40,{dawn}\r\n"
  (arguments, last_log, message) = each(
    (
      copy next_week,
      "{log_heading}\r\n2027-01-03,sun,23:40,{dawn}\r\n2027-01-04,mon,00:00,{dusk}\r\n",
      `row 2: the date "2027-01-03"`,
    ),
    (
      copy next_week,
      "{log_heading}\r\n2027-01-04,mon,00:40,{dusk}\r\n2027-01-04,mon,00:20,{dawn}\r\n",
      "row 3: 2027-01-04 00:20",
    ),
    (
      copy next_week,
      "date,time,category,song_id,artist\r\n2027-01-10,23:40,gold,a,The Owls\r\n",
      "sound_code",
    ),
    (next_week.replace("log.csv", "./last.csv"), good, "--out is last week's log"),
    (next_week.replace("last.csv", "x.csv"), good, "no such file"),
    (next_week.replace("station.json", "last.csv"), "", "in the station file"),
  )
  with_station(() => {
    write_file("last.csv", last_log)
    expect_refusal(run_command("{each("", "LIBRARY_URL= ")}{arguments}"), saying: message)
    expect read_file("last.csv") == last_log
  })
}

test "a slot needs either a category or a song, whose id is text that isn't blank" {
  one_of_them = `"clocks[0].slots[1]": must have a category or a song, but not both`
  (fields, message) = each(
    (song("t").text("category", "gold"), one_of_them),
    (json.object(), one_of_them),
    (song(" "), `"clocks[0].slots[1].song": can't be blank`),
    (song(""), `"clocks[0].slots[1].song": can't be blank`),
    (json.object().int("song", 12), `"clocks[0].slots[1].song": must be a string`),
    (json.object().raw("song", "null"), `"clocks[0].slots[1].song": is null`),
    (category("gold").raw("song", "null"), `"clocks[0].slots[1].song": is null`),
    (song("t").raw("category", "null"), `"clocks[0].slots[1].category": is null`),
  )
  with_station(station_of([gold, fields, gold]), () => {
    result = run_command(command)
    expect_refusal(result)
    expect result.stderr == "logfill: in the station file, {message}\n"
  })
}

test "names that differ in their quotes or their i's are kept apart, but other accents aren't" {
  (first, second, ids) = each(
    ("«Кино»", `"Кино"`, "a  b"),
    ("\u{201a}Til Tuesday", "'Til Tuesday", "a  b"),
    ("Barış Manço", "BARIŞ MANÇO", "a  b"),
    ("Nilüfer", "NİLÜFER", "a  b"),
    ("Barış Manço", "Baris Manco", "a b a"),
  )
  with_station(() => {
    list_songs("gold", ["a", "b"])
    set_song("a", first, "FF")
    set_song("b", second, "SM")
    result = run_command(command)
    expect saved_ids().join(" ") == ids
    expect result.stdout.contains("00:20 gold: blocked by artist separation") == (ids == "a  b")
  })
}
