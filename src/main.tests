// The set-up for the tests in runs/, which has a file for each topic. They run the real main
// against a fake library server, on a simulated machine.
import csv
import server/scenarios { CommandResult, Peers, peer_address, read_file, run_command, write_file }
import ./runs/fake_library { FakeLibrary, birds }
import ./runs/station_file { TestStation }

with scenarios, Peers = FakeLibrary()

pub const command = "station.json --week 2027-01-11 --out log.csv"
pub const old_log = "last week's log"
pub const all_filled = "Filled 3 of 3 slots.\n"
pub const no_song = "no slot has a usable song"
pub const next_week = "station.json --week 2027-01-11 --after last.csv --out log.csv"

pub const log_heading =
  "date,day,time,category,song_id,title,artist,sound_code,tempo,voice,why_empty"

// Runs the scene on a machine that has the station's file and an old log.
pub fn with_station(station: TestStation = TestStation {}, scene: fn()) {
  variables: [Str] = ["LIBRARY_URL={peer_address("library")}"]
  scenarios.run(
    main,
    autostart: false,
    settings: variables,
    files: [("station.json", station.file()), ("log.csv", old_log)],
    scene,
  )
}

pub fn saved_rows() -> List<Text> {
  saved = read_file("log.csv") else panic("the station starts with a log")
  saved.lines()[1..].map(line => copy line)
}

pub fn saved_ids() -> List<Text> { saved_rows().map(row => csv.rows(row, ',')[0][4]) }

// Expects that the run ended with this exit code, printed no summary and left the old log.
pub fn expect_failure(result: CommandResult, exit_code: Int, saying: Str = "") {
  expect result.exit_code == exit_code and result.stdout == "" and result.stderr.contains(saying)
  expect read_file("log.csv") == old_log
}

// Expects that the usual command fails with exit code 3 and exactly this message.
pub fn expect_old_log_stays(message: Str) {
  result = run_command(command)
  expect_failure(result, exit_code: 3)
  expect result.stderr == "logfill: {message}\n"
}

// Expects that a mistake stops the run before it makes any request.
pub fn expect_refusal(result: CommandResult, saying: Str = "") {
  expect_failure(result, exit_code: 2, saying)
  expect Peers.requests.is_empty()
}

// The log of `across_midnight("aFF+bSM", "cFF")`, which takes a step back to change Monday's song.
pub const changed_monday: List<Text> = [
  "2027-01-11,mon,23:55,aFF+bSM,bSM,Song bSM,b,SM,slow,male,",
  "2027-01-12,tue,00:00,cFF,cFF,Song cFF,c,FF,fast,female,",
]

// Returns a row of last week's log, from its category to its sound code.
pub fn played(id: Str) -> Text { "gold,{id},,{birds[id].0},{birds[id].1}" }

// Saves these rows as Sunday's, and returns the file's text.
pub fn write_last_week(rows: [Text]) -> Text {
  var text = "\u{feff}{log_heading}\r\n"
  for at, row in rows { text.add("2027-01-10,sun,23:{at.zero_pad(2)},{row},,,\r\n") }
  write_file("last.csv", text)
  text
}
