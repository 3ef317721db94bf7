// A server that's in trouble gives the right log or none, even if its replies look like songs to
// skip.
import server/scenarios { Behavior, FakeResponse, Peers, run_command, set_peer, set_peer_behavior }
import ../main {
  changed_monday, command, expect_failure, expect_old_log_stays, no_song, saved_ids, saved_rows,
  with_station,
}
import ./fake_library {
  FakeLibrary, Outage, birds, dusk_record, latin_1, list_songs, noon, refused,
}
import ./station_file { across_midnight, song, station_of }

with scenarios, Peers = FakeLibrary()

const not_sending = "the library server lists songs, but isn't sending them"

// ## Failures that stop the run at once

test "if the server fails partway, the old log stays" {
  with_station(across_midnight("aFF", "bSM"), () => {
    set_peer_behavior("library", Behavior { path: "/songs/bSM", response: :status(503) })
    expect_failure(run_command(command), exit_code: 3, saying: `can't fetch song "bSM"`)
  })
}

test "a reply that's no record, or no list of ids, stops the run" {
  (name, body) = each(
    ("x", "<html>"),
    ("x", "[]"),
    ("x", `{"error": "busy"}`),
    ("gold", `{"songs": ["a", 7, "b"]}`),
    ("gold", `{"songs": ["a", null, "b"]}`),
  )
  with_station(() => {
    list_songs("gold", ["a", "x", "b"])
    Peers.script(name, [body])
    expect_failure(run_command(command), exit_code: 3)
  })
}

test "a 500 or a 401 for a song, or a list that's refused or isn't UTF-8, stops the run" {
  (name, reply, message) = each(
    ("b", FakeResponse { status: 500 }, `can't fetch song "b"`),
    ("b", FakeResponse { ..latin_1(), status: 500 }, `can't fetch song "b"`),
    ("b", FakeResponse { status: 401 }, `can't fetch song "b"`),
    ("gold", refused, `can't list category "gold"`),
    ("gold", latin_1(), `can't list category "gold"`),
  )
  with_station(() => {
    Peers.script_replies(name, [reply])
    expect_failure(run_command(command), exit_code: 3, saying: message)
  })
}

// ## A server that sends no song

test "a proxy that answers 404 for every song doesn't replace the old log" {
  with_station(across_midnight("aFF", "bSM"), () => {
    set_peer_behavior("library", Behavior { path: "/songs/", response: :status(404) })
    expect_old_log_stays(not_sending)
  })
}

test "a server that only sends bad records doesn't replace the old log" {
  with_station(() => {
    list_songs("gold", ["a", "x", "b"])
    for id in ["a", "x", "b"] {
      Peers.script(id, [noon.replace(`"The Wrens"`, `["A", "B"]`)])
    }

    expect_old_log_stays("{not_sending} (for song \"a\", its artist isn't text)")
  })
}

test "if every song is refused or isn't UTF-8, the old log stays" {
  (reply, why) = each(
    (latin_1(), "its record isn't UTF-8"),
    (refused, "the library server refused it with a 403"),
  )
  with_station(() => {
    for id, _ in birds { Peers.script_replies(id, [reply]) }
    expect_old_log_stays("{not_sending} (for song \"a\", {why})")
  })
}

test "an id that can't go in a request is no sign that the server is up" {
  with_station(() => {
    list_songs("gold", ["", "x"])
    Peers.script("x", [`{"title": 503}`])
    expect_old_log_stays("{not_sending} (for song \"x\", its title isn't text)")

    // Here the only song that it sent is skipped too, for its sound code. That's no outage.
    list_songs("gold", ["", "x", "cXX"])
    expect_old_log_stays(
      "{no_song} (skipped song \"\": its id can't go in a request to the library server)"
    )
  })
}

test "if every slot names its song and the server sends none, the old log stays" {
  (id, detail) = each(("gone", ""), ("t", ` (for song "t", its title isn't text)`))
  with_station(station_of([song(id)]), () => {
    Peers.script("t", [`{"title": 503}`])
    expect_old_log_stays("the library server isn't sending the songs that the clocks name{detail}")
  })
}

// ## A song that's sent when it's asked for again

test "a bad record that's good when it's asked for again was an outage" {
  with_station(() => {
    list_songs("gold", ["a", "x", "b"])
    Peers.script("x", [`{"title": 503}`, noon])
    expect_old_log_stays(
      `the library server didn't send song "x" at first, so it may have been down`
    )
  })
}

test "a refused or garbled song that's sent when it's asked for again was an outage" {
  with_station(() => {
    Peers.script_replies("b", [each(refused, latin_1()), FakeResponse { body: dusk_record }])
    expect_old_log_stays(
      `the library server didn't send song "b" at first, so it may have been down`
    )
  })
}

// ## Trouble at any time

fn each_outage_reply() -> FakeResponse {
  if each(false, true) { return latin_1() }

  (status, body) = each(
    (404, "404 page not found"),
    (410, ""),
    (403, ""),
    (503, ""),
    (200, "<html>"),
    (200, "\{}"),
    (200, `{"title": "Service Unavailable", "status": 503}`),
    (200, `{"title": 503}`),
    (200, `{"title": "Noon", "artist": "The Wrens", "sound_code": 12}`),
    (200, `{"title": null, "artist": null, "sound_code": null}`),
  )
  FakeResponse { status, body }
}

test "no outage changes the log, whenever it comes and whatever it answers" {
  reply = each_outage_reply()
  (start, length) = (each(0..10), each(1, 2, 3, 4, 99))
  with_station(across_midnight("gone+aFF+bSM", "cFF"), () => {
    Peers.plan_outage(Outage { start, end: start + length, reply })
    result = run_command(command)
    if result.exit_code == 0 {
      expect saved_rows().map(row => row.replace("gone+", "")) == changed_monday
    } else {
      expect_failure(result, exit_code: 3)
      expect Peers.requests.size > start  // It only stops for an outage that it met.
    }
  })
}

test "no outage empties a named song's slot, though no list is asked for" {
  reply = each_outage_reply()
  (start, length) = (each(0..6), each(1, 2, 3, 99))
  with_station(station_of([song("t"), song("gone"), song("a")]), () => {
    Peers.plan_outage(Outage { start, end: start + length, reply })
    result = run_command(command)
    if result.exit_code == 1 {
      expect saved_ids() == ["t", "", "a"]
    } else {
      expect_failure(result, exit_code: 3)
      expect Peers.requests.size > start  // It only stops for an outage that it met.
    }
  })
}

test "a flaky server gives the right log or none" {
  with_station(across_midnight("aFF+bSM", "cFF"), () => {
    set_peer("library", :flaky(30))
    result = simulate(only: [], () => run_command(command))
    if result.exit_code == 0 {
      expect saved_rows() == changed_monday
    } else {
      expect_failure(result, exit_code: 3)
    }
  })
}
