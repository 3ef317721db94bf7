// These tests run the real main against a fake library server, on a simulated machine.
import server/scenarios {
  Behavior, CommandResult, FakeResponse, PeerRequest, Peers, check_all_or_nothing, check_concurrent,
  peer_address, read_file, run_command, set_peer, set_peer_behavior, write_file,
}

with scenarios

// The requests from number `start` up to `end` get this reply, whatever they ask for.
data Outage { start: Int, end: Int, status: Int, body: Text }

// A category's name is its songs' ids with a + between them. An id is the song's artist, which is
// one letter, and then its sound code. The song "gone" is listed, but isn't there.
shared type FakeLibrary { requests: List<Moment> = [], outage: Outage? = none }

fn FakeLibrary.plan_outage(edit self, outage: Outage) { @outage = outage }

FakeLibrary is Peers {
  fn respond(edit self, request: PeerRequest) -> FakeResponse {
    @requests.push(request.at)
    if @outage is some(outage) and outage.start <= @requests.size - 1 < outage.end {
      return FakeResponse { status: outage.status, body: outage.body }
    }

    match request.route {
      ["GET", "songs", "gone"] => FakeResponse { status: 404 }
      ["GET", "songs"] => {
        ids = request.query["category"].split('+').map(id => "\"{id}\"")
        FakeResponse { body: "\{\"songs\": [{ids.join(", ")}]}" }
      }
      ["GET", "songs", id] => FakeResponse {
        body: `{"title": "Song ID", "artist": "WHO", "sound_code": "CODE"}`
          .replace("ID", id)
          .replace("WHO", id[..1])
          .replace("CODE", id[1..]),
      }
      else => FakeResponse { status: 404 }
    }
  }
}

with Peers = FakeLibrary {}

// The week has two slots: the last of Monday and the first of Tuesday.
const station_template = """
  \{
    "request_limit": \{"requests": 2, "seconds": 10},
    "tempos": ["slow", "fast"],
    "voices": ["female", "male"],
    "sound_codes": \{
      "FF": \{"tempo": "fast", "voice": "female"},
      "FM": \{"tempo": "fast", "voice": "male"},
      "SF": \{"tempo": "slow", "voice": "female"},
      "SM": \{"tempo": "slow", "voice": "male"}
    },
    "rules": \{"max_tempo_run": 1, "max_voice_run": 1, "artist_separation": 1},
    "max_steps_back": 1,
    "clocks": [
      \{"days": ["mon"], "hours": [23], "slots": [\{"minute": 55, "category": "MONDAY"}]},
      \{"days": ["tue"], "hours": [0], "slots": [\{"minute": 0, "category": "TUESDAY"}]}
    ]
  }
  """

const command = "station.json --week 2027-01-11 --out log.csv"
const old_log = "last week's log"

fn with_station(monday: Str, tuesday: Str, scene: fn()) {
  contents = station_template.replace("MONDAY", monday).replace("TUESDAY", tuesday)
  variables: [Str] = ["LIBRARY_URL={peer_address("library")}"]
  scenarios.run(
    main,
    autostart: false,
    settings: variables,
    files: [("station.json", contents), ("log.csv", old_log)],
    scene,
  )
}

fn saved_rows() -> List<Text> {
  saved = read_file("log.csv") else panic("the station starts with a log")
  saved.lines()[1..].map(line => copy line)
}

const changed_monday: List<Text> = [
  "2027-01-11,mon,23:55,aFF+bSM,bSM,Song bSM,b,SM,slow,male,",
  "2027-01-12,tue,00:00,cFF,cFF,Song cFF,c,FF,fast,female,",
]

test "it goes back across midnight to fill the week" {
  with_station("aFF+bSM", "cFF", () => {
    expect run_command(command) == CommandResult { stdout: "Filled 2 of 2 slots.\n" }
    expect saved_rows() == changed_monday
  })
}

test "each rule holds across midnight, and is named when it blocks a slot" {
  (tuesday, rule) = each(("bFM", "tempo run"), ("bSF", "voice run"), ("aSM", "artist separation"))
  with_station("aFF", tuesday, () => {
    reason = "blocked by {rule} (1 of 1 song)"
    expect run_command(command) == CommandResult {
      exit_code: 1,
      stdout: "tue 2027-01-12 00:00 {tuesday}: {reason}\nFilled 1 of 2 slots.\n",
    }

    expect saved_rows()[1] == "2027-01-12,tue,00:00,{tuesday},,,,,,,{reason}"
  })
}

test "it goes back no further than the station's limit" {
  with_station("aFF+bSF+dSM", "cFF", () => {
    expect run_command(command).exit_code == 1
    expect saved_rows().map(row => copy row.split(',').list()[4]) == ["aFF", ""]
  })
}

test "a song with an undefined sound code is never played, and is mentioned once" {
  with_station("aXX+bSM", "aXX+cFF", () => {
    expect run_command(command) == CommandResult {
      stdout: "Filled 2 of 2 slots.\n",
      stderr: "logfill: skipped song \"aXX\": the station hasn't defined its sound code, \"XX\"\n",
    }

    expect not saved_rows().any(row => row.contains("Song aXX"))
  })
}

test "each song is fetched once, under the station's request limit" {
  with_station("aFF+bSM", "cFF+aFF", () => {
    expect run_command(command).exit_code == 0
    expect Peers.requests.size == 5
    for at in 2..5 { expect Peers.requests[at] - Peers.requests[at - 2] >= 10s }
  })
}

test "a mistake in the command or the station file is refused before any request" {
  (arguments, message) = each(
    ("x.json --week 2027-01-11 --out log.csv", "no such file"),
    ("empty.json --week 2027-01-11 --out log.csv", "in the station file"),
    ("station.json --week 2027-02-30 --out log.csv", "--week"),
    ("station.json --week 9999-12-26 --out log.csv", "too late for a whole week"),
    ("station.json --week 2027-01-11 --out ./station.json", "--out is the station file"),
    ("LIBRARY_URL= {command}", "LIBRARY_URL"),
    ("LIBRARY_URL=library {command}", "LIBRARY_URL"),
  )
  with_station("aFF", "bSM", () => {
    write_file("empty.json", "\{}")
    result = run_command(arguments)
    expect result.exit_code == 2 and result.stderr.contains(message)
    expect Peers.requests.is_empty() and read_file("log.csv") == old_log
  })
}

test "if the server fails partway, the old log stays" {
  with_station("aFF", "bSM", () => {
    set_peer_behavior("library", Behavior { path: "/songs/bSM", response: :status(503) })
    result = run_command(command)
    expect result.exit_code == 3 and result.stderr.contains(`can't fetch song "bSM"`)
    expect result.stdout == "" and read_file("log.csv") == old_log
  })
}

test "a proxy that answers 404 for every song doesn't replace the old log" {
  with_station("aFF", "bSM", () => {
    set_peer_behavior("library", Behavior { path: "/songs/", response: :status(404) })
    expect run_command(command).exit_code == 3
    expect read_file("log.csv") == old_log
  })
}

test "no outage changes the log, whenever it comes and whatever it answers" {
  (status, body) = each(
    (404, "404 page not found"),
    (410, ""),
    (403, ""),
    (503, ""),
    (200, "<html>"),
    (200, "\{}"),
    (200, `{"title": "Service Unavailable", "status": 503}`),
  )
  (start, length) = (each(0..10), each(1, 2, 3, 4, 99))
  with_station("gone+aFF+bSM", "cFF", () => {
    Peers.plan_outage(Outage { start, end: start + length, status, body })
    exit_code = run_command(command).exit_code
    if exit_code == 0 {
      expect saved_rows().map(row => row.replace("gone+", "")) == changed_monday
    } else {
      expect exit_code == 3 and read_file("log.csv") == old_log
      expect Peers.requests.size > start  // It only stops for an outage that it met.
    }
  })
}

test "a message can't pass on the server's control characters" {
  with_station("aFF", "bSM", () => {
    body = `{"artist": "a", "sound_code": "\u001b[2J\n"}`
    set_peer_behavior("library", Behavior { path: "/songs/aFF", response: :status(200), body })
    result = run_command(command)
    expect result.exit_code == 1 and result.stderr.contains("[2J")
    expect result.stderr.lines().size == 1 and not result.stderr.contains("\u{1b}")
  })
}

test "a flaky server gives the right log or none" {
  with_station("aFF+bSM", "cFF", () => {
    set_peer("library", :flaky(30))
    exit_code = simulate(only: [], () => run_command(command).exit_code)
    if exit_code == 0 {
      expect saved_rows() == changed_monday
    } else {
      expect exit_code == 3 and read_file("log.csv") == old_log
    }
  })
}

test "a log that can't be saved is a failure" {
  with_station("aFF", "bSM", () => {
    result = run_command("station.json --week 2027-01-11 --out missing/log.csv")
    expect result.exit_code == 4 and result.stderr.contains("can't save the log")
  })
}

test "whatever fails, the log is the old one or the new one" {
  with_station("aFF", "bSM", () => check_all_or_nothing(command))
}

test "two runs at once leave one whole log" {
  with_station("aFF", "bSM", () => check_concurrent(command, command.replace("01-11", "01-18")))
}
