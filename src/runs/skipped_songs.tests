// A song that can't be used is skipped and named, and costs no other song.
import json
import server/scenarios {
  Behavior, CommandResult, FakeResponse, Peers, read_file, run_command, set_peer_behavior,
  write_file,
}
import ../main { all_filled, command, old_log, saved_ids, saved_rows, with_station }
import ../samples { Artist }
import ./fake_library { FakeLibrary, birds, dusk_record, latin_1, list_songs, noon, refused }
import ./station_file { across_midnight, gold, song, station_of }

with scenarios, Peers = FakeLibrary()

// ## Sound codes

test "a song with an undefined sound code is never played, and is mentioned once" {
  with_station(across_midnight("aXX+bSM", "aXX+cFF"), () => {
    expect run_command(command) == CommandResult {
      stdout: "Filled 2 of 2 slots.\n",
      stderr: "logfill: skipped song \"aXX\": the station hasn't defined its sound code, \"XX\"\n",
    }

    expect not saved_rows().any(row => row.contains("Song aXX"))
  })
}

test "a message can't pass on the server's control characters" {
  with_station(across_midnight("aFF", "bSM"), () => {
    body = `{"artist": "a", "sound_code": "\u001b[2J\n"}`
    set_peer_behavior("library", Behavior { path: "/songs/aFF", response: :status(200), body })
    result = run_command(command)
    expect result.exit_code == 1 and result.stderr.contains("[2J")
    expect result.stderr.lines().size == 1 and not result.stderr.contains("\u{1b}")
  })
}

// ## Bad records

test "a song with a bad record is skipped, at the same cost in requests as a missing one" {
  (record, why) = each(
    (`{"title": 1999, "artist": "Prince", "sound_code": "FF"}`, "its title isn't text"),
    (`{"title": "Noon", "artist": "The Wrens", "sound_code": 12}`, "its sound code isn't text"),
    (`{"title": "Noon", "artist": ["A", "B"], "sound_code": "FF"}`, "its artist isn't text"),
    (`{"sound_code": 12, "artist": true, "title": null}`, "its artist isn't text"),
    (
      `{"title": null, "artist": null, "sound_code": null}`,
      "its title, artist and sound code are all null",
    ),
  )
  with_station(() => {
    list_songs("gold", ["a", "x", "b"])
    Peers.script("x", [record])
    expect run_command(command)
      == CommandResult { stdout: all_filled, stderr: "logfill: skipped song \"x\": {why}\n" }
    expect saved_ids() == ["a", "b", "a"] and Peers.requests.size == 6
  })
}

test "a song is played if its code is digits in quotes, or its title is null or left out" {
  record = each(noon, noon.replace(`"Noon"`, "null"), noon.replace(`"title": "Noon", `, ""))
  with_station(() => {
    list_songs("gold", ["a", "x", "b"])
    Peers.script("x", [record])
    expect run_command(command) == CommandResult { stdout: all_filled }
    expect saved_ids() == ["a", "x", "b"]
  })
}

type Field = usual | left_out | null | other(json.Sample)

type GoldCode = fast | slow

data Record { artist: Artist, code: GoldCode, fields: [Field; 3] }
  where not fields.all(field => field is :left_out)

type Records = List<Record> where it.size <= 6

fn Record.body(self) -> Text {
  usual = ["Noon", @artist.name, if @code is :fast { "FF" } else { "SM" }]
  var record = json.object()
  for at, name in ["title", "artist", "sound_code"] {
    record = match @fields[at] {
      :usual => record.text(name, usual[at])
      :left_out => record
      :null => record.put(name, json.Tree.null)
      :other(value) => record.put(name, value.tree())
    }
  }

  record.finish()
}

// Returns what's wrong with a bad record.
fn Record.flaw(self) -> Text? {
  sent = json.parse(@body())
  values = ["title", "artist", "sound_code"].map(name => sent.at(name).value())
  for at, name in ["title", "artist", "sound code"] {
    if values[at] is not :text(_) | :null | :missing { return "its {name} isn't text" }
  }

  if not values.all(value => value is :null) { return none }
  "its title, artist and sound code are all null"
}

test "whatever the records hold, the run is the one without the bad ones, and names those" (
  records: Records,
) {
  with_station(() => {
    ids = List.filled_by(records.size, at => "s{at}")
    var lines = List<Text>(), others = List<Text>()
    for at, record in records {
      Peers.script(ids[at], [record.body()])
      match record.flaw() {
        some(why) => lines.push("logfill: skipped song \"{ids[at]}\": {why}")
        none => others.push(ids[at])
      }
    }

    // Song a shows that the server is up, and is last so that the others get their turns first.
    list_songs("gold", others + ["a"])
    expected = run_command(command)
    expected_log = read_file("log.csv")
    expect expected.exit_code <= 1

    write_file("log.csv", old_log)
    list_songs("gold", ids + ["a"])
    result = run_command(command)
    expect result.exit_code == expected.exit_code and result.stdout == expected.stdout
    expect read_file("log.csv") == expected_log

    // A bad record is only named if its turn came.
    named = result.stderr.lines().filter(line => lines.has(line)).map(line => copy line)
    expect named == lines.filter(line => Peers.asked_for.has(line.split('"').list()[1]))
    expect result.stderr.lines().filter(line => not lines.has(line)) == expected.stderr.lines()
  })
}

// ## Songs that are refused, or aren't UTF-8

test "a song that isn't UTF-8 or gets a 403 is skipped, as a missing one is" {
  (reply, why) = each(
    (latin_1(), "its record isn't UTF-8"),
    (refused, "the library server refused it with a 403"),
  )
  with_station(() => {
    Peers.script_replies("b", [reply])
    expect run_command(command)
      == CommandResult { stdout: all_filled, stderr: "logfill: skipped song \"b\": {why}\n" }
    expect saved_ids() == ["a", "c", "d"] and Peers.requests.size == 7
  })
}

// No byte from 0x80 up is UTF-8 by itself.
type HighByte = u8 where it >= 0x80

type Mishap =
  | refusal(body: List<u8>)
  | stray_byte(at: u8, byte: HighByte)  // anywhere in a good record
  | noise(before: List<u8>, after: List<u8>)

fn Mishap.reply(self) -> FakeResponse {
  match self {
    :refusal(body) => FakeResponse { status: 403, binary_body: body }
    :stray_byte(at, byte) => {
      var body = copy dusk_record.bytes
      body.insert(at % (body.size + 1), byte)
      FakeResponse { binary_body: body }
    }
    :noise(before, after) => FakeResponse { binary_body: before + [0xff] + after }
  }
}

test "whichever songs are refused or garbled, and however, the run goes as if they were missing" (
  mishaps: [Mishap?; 5],
) {
  with_station(() => {
    ids = birds.keys()
    for at, mishap in mishaps {
      if mishap is not none {
        Peers.script_replies(ids[at], [FakeResponse { status: 404 }])
      }
    }

    expected = run_command(command)
    (expected_log, expected_requests) = (read_file("log.csv"), Peers.requests.size)
    expect (expected.exit_code == 3) == mishaps.all(mishap => mishap is not none)

    var lines = copy expected.stderr
    for at, mishap in mishaps {
      drawn = mishap else continue
      Peers.script_replies(ids[at], [drawn.reply()])
      why = if drawn is :refusal(_) {
        "the library server refused it with a 403"
      } else {
        "its record isn't UTF-8"
      }

      song = "song \"{ids[at]}\""
      lines = lines.replace("{song}: the library server has no such song", "{song}: {why}")
    }

    write_file("log.csv", old_log)
    result = run_command(command)
    expect result.exit_code == expected.exit_code and result.stdout == expected.stdout
    expect read_file("log.csv") == expected_log and Peers.requests.size == 2 * expected_requests
    if result.exit_code != 3 { expect result.stderr == lines }
  })
}

// ## Ids that can't go in a request

fn unusable_id_line(id: Str) -> Text {
  "logfill: skipped song \"{id}\": its id can't go in a request to the library server\n"
}

test "an id that can't go in a request is skipped, and never asked for" {
  with_station(() => {
    list_songs("gold", ["", "a", "..", "b"])
    expect run_command(command)
      == CommandResult { stdout: all_filled, stderr: unusable_id_line("") + unusable_id_line("..") }
    expect saved_ids() == ["a", "b", "a"] and Peers.requests.size == 3
  })
}

test "an id that can't go in a request is no sign of an outage" {
  with_station(station_of([gold, song("t"), gold]), () => {
    list_songs("gold", [""])
    result = run_command(command)
    expect result.exit_code == 1 and result.stderr == unusable_id_line("")
    expect saved_rows().count(row => row.ends_with(",the category has no usable song")) == 2
    expect Peers.requests.size == 2
  })
}

// ## A song that a slot names

test "a named song that's skipped leaves its slot empty" {
  (id, record, why) = each(
    ("gone", none, "the library server has no such song"),
    ("t", some(noon.replace("12", "ZZ")), `the station hasn't defined its sound code, "ZZ"`),
    ("t", some(copy `{"title": "Noon", "artist": "The Swifts"}`), "it has no sound code"),
    ("t", some(copy `{"title": "Noon", "sound_code": "SM"}`), "it has no artist"),
    ("t", some(copy `{"title": 1999}`), "its title isn't text"),
    ("..", none, "its id can't go in a request to the library server"),
  )
  with_station(station_of([gold, song(id), gold]), () => {
    if record is some(body) { Peers.script(id, [body]) }
    expect run_command(command) == CommandResult {
      exit_code: 1,
      stdout: "mon 2027-01-11 00:20 song {id}: the song can't be used\nFilled 2 of 3 slots.\n",
      stderr: "logfill: skipped song \"{id}\": {why}\n",
    }

    expect saved_ids() == ["a", "", "b"]
    expect saved_rows()[1] == "2027-01-11,mon,00:20,song {id},,,,,,,the song can't be used"
  })
}
