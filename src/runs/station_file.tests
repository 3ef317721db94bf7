// The station file that a test of a whole run starts with.
import json

// A slot is given as its fields other than the minute, so that a test can get them wrong.
pub fn category(name: Str) -> json.Writer { json.object().text("category", name) }

pub fn song(id: Str) -> json.Writer { json.object().text("song", id) }

pub const gold: json.Writer = category("gold")

// By default, it's three slots of gold in the first hour of Monday.
pub data TestClock {
  days: List<Text>? = ["mon"],
  hours: List<Int>? = [0],
  minutes: List<Int> = [0, 20, 40],  // for the slots, in order
  slots: List<json.Writer> = [gold, gold, gold],
}

const usual_codes: List<(Text, Text, Text)> = [
  ("FF", "fast", "female"),
  ("FM", "fast", "male"),
  ("SF", "slow", "female"),
  ("SM", "slow", "male"),
  ("12", "slow", "female"),
]

pub data TestStation {
  requests: Int = 100,
  seconds: Int = 1,
  sound_codes: List<(Text, Text, Text)> = usual_codes,  // each with its tempo and voice type
  tempo_run: Int = 2,
  voice_run: Int = 2,
  separation: Int = 1,
  steps_back: Int = 10,
  clocks: List<TestClock> = [TestClock {}],
}

// The usual station, with these slots in the first hour of Monday.
pub fn station_of(slots: [json.Writer]) -> TestStation {
  TestStation { clocks: [TestClock { slots }] }
}

// The week has two slots, of these categories: the last of Monday and the first of Tuesday. Every
// limit is tight.
pub fn across_midnight(monday: Str, tuesday: Str) -> TestStation {
  TestStation {
    requests: 2,
    seconds: 10,
    tempo_run: 1,
    voice_run: 1,
    steps_back: 1,
    clocks: [
      TestClock { days: ["mon"], hours: [23], minutes: [55], slots: [category(monday)] },
      TestClock { days: ["tue"], hours: [0], minutes: [0], slots: [category(tuesday)] },
    ],
  }
}

pub fn TestStation.file(self) -> Text {
  var codes = json.object()
  for (code, tempo, voice) in @sound_codes {
    codes = codes.object(code, json.object().text("tempo", tempo).text("voice", voice))
  }

  rules = json.object()
    .int("max_tempo_run", @tempo_run)
    .int("max_voice_run", @voice_run)
    .int("artist_separation", @separation)
  json
    .object()
    .object("request_limit", json.object().int("requests", @requests).int("seconds", @seconds))
    .texts("tempos", ["slow", "fast"])
    .texts("voices", ["female", "male"])
    .object("sound_codes", codes)
    .object("rules", rules)
    .int("max_steps_back", @steps_back)
    .raw_list("clocks", @clocks.map(clock => clock.json_text()))
    .finish()
}

fn TestClock.json_text(self) -> Text {
  var clock = json.object()
  if @days is some(days) { clock = clock.texts("days", days) }
  if @hours is some(hours) { clock = clock.ints("hours", hours) }
  slots = List.filled_by(@slots.size, at => @slots[at].int("minute", @minutes[at]).finish())
  clock.raw_list("slots", slots).finish()
}
