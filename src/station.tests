const example: Str = embed "../example/station.json"

test "the example is read" {
  station = parse(example)
  expect station.request_limit.n == 50 and station.request_limit.per == 1s
  expect station.rules == Rules { max_tempo_run: 2, max_voice_run: 3, artist_separation: 8 }
  expect station.max_steps_back == 200
  expect station.codebook.read("SI") == Sound { tempo: "slow", voice: "instrumental" }
  expect station.clocks.map(clock => clock.slots.size) == [4, 6, 6]
  expect station.clocks[1].slots[0].song == "noon-theme"
}

// Returns what's wrong with the example after one edit.
fn complaint(before: Str, after: Str) -> Text {
  _ = parse(example.replace(before, after)) catch e { return e.message }
  "nothing"
}

test "a mistake is refused, with where it is" {
  expect complaint(`run": 2`, `run": 0`) == `"rules.max_tempo_run": must be at least 1`
  expect complaint(`ion": 8`, `ion": -1`) == `"rules.artist_separation": must be at least 0`
  expect complaint("200", "-1") == `"max_steps_back": must be at least 0`
  expect complaint(`sts": 50`, `sts": 0`) == `"request_limit.requests": must be 1 to 2147483647`
  expect complaint("hours", "hour")
    == `"clocks[0]": line 19: hour isn't allowed here. Did you mean hours?`
  expect complaint("[6, 7, 8]", "[24]") == `"clocks[0].hours[0]": must be 0 to 23`
  expect complaint("fri", "friday")
    == `"clocks[0].days[4]": must be mon, tue, wed, thu, fri, sat or sun`
  expect complaint("35", "20")
    == `"clocks[0].slots": must be in order of their minutes, with no minute twice`
  expect complaint("gold", " ") == `"clocks[0].slots[1].category": can't be blank`
  expect complaint("SM", "SF") == `"sound_codes.*, line 7": appears twice`
  expect complaint(`"slow", "medium"`, `"slow"`)
    == `sound code "MF" has a tempo or a voice that isn't in "tempos" or "voices"`
  expect complaint("[6, 7, 8]", "[]")
    == `"clocks[0]" gets no hour, since an hour follows the first clock that covers it`
}
