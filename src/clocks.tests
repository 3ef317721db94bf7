fn clock(days: List<Day>?, hours: List<Hour>?, slots: [(Minute, Category)]) -> HourClock {
  HourClock {
    days,
    hours,
    slots: slots.map(((minute, category)) => ClockSlot { minute, category, song: none }),
  }
}

fn listed(clocks: [HourClock], start: Str) -> List<Text> {
  date = time.Date.read(start) else panic("that's a date")
  week_slots(clocks, date)
    .map(slot => "{slot.day()} {slot.date} {slot.time()} {slot.source.label()}")
}

test "a clock for every hour covers the whole week" {
  slots = listed([clock(none, none, [(0, "hits"), (30, "gold")])], "2027-01-11")
  expect slots.size == 7 * 24 * 2
  expect slots[0] == "mon 2027-01-11 00:00 hits"
  expect slots[47] == "mon 2027-01-11 23:30 gold"
  expect slots[48] == "tue 2027-01-12 00:00 hits"
  expect slots[335] == "sun 2027-01-17 23:30 gold"
}

test "an hour follows the first clock that covers it, and has no slots if none does" {
  clocks = [
    clock([:sat], [9], []),
    clock([:mon], [9], [(5, "hits")]),
    clock([:mon, :sat], [21, 9], [(0, "gold")]),
  ]
  expect listed(clocks, "2027-12-29")
    == ["sat 2028-01-01 21:00 gold", "mon 2028-01-03 09:05 hits", "mon 2028-01-03 21:00 gold"]
}

test "a clock that gets no hour is found" {
  (always, mornings) = (clock(none, none, []), clock(none, [6, 7], []))
  expect find_unused([mornings, always]) is none
  expect find_unused([always, mornings]) == 1
  expect find_unused([clock([], none, []), always]) == 0
}
