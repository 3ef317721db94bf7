// The clocks that say where an hour's song slots are, and the week of slots that they make.
import json { Json }
import time

pub type Day = mon | tue | wed | thu | fri | sat | sun
pub type Hour = Int where 0 <= it <= 23
pub type Minute = Int where 0 <= it <= 59
pub type Category = Text where not it.is_blank(), "can't be blank"
pub type SongId = Text where not it.is_blank(), "can't be blank"

// Where a slot gets its song: from a category's rotation, or by naming it.
pub type Source = category(Category) | song(SongId)

// What the log and the summary give as the slot's category. A category may have any name, so two
// sources can have one label.
pub fn Source.label(self) -> Text {
  match self {
    :category(name) => name
    :song(id) => "song {id}"
  }
}

pub data ClockSlot { minute: Minute, category: Category?, song: SongId? }
  where (category is none) != (song is none), "must have a category or a song, but not both"

ClockSlot is Json { null_is_none = false }

fn ClockSlot.source(self) -> Source {
  if @song is some(id) { return :song(id) }
  :category(@category else panic("a slot with no song has a category"))
}

pub type ClockSlots = List<ClockSlot>
  where every at in 1..it.size { it[at - 1].minute < it[at].minute },
    "must be in order of their minutes, with no minute twice"

// A clock with no `days` is for every day, and one with no `hours` is for every hour.
pub data HourClock is Json { days: List<Day>?, hours: List<Hour>?, slots: ClockSlots }

pub type WeekStart = time.Date
  where it.plus_days(6) is not none, "is too late for a whole week to follow"

pub data Slot { date: time.Date, hour: Hour, minute: Minute, source: Source }

pub fn Slot.day(self) -> Day { day_of(@date) }

pub fn Slot.time(self) -> Text { "{@hour.zero_pad(2)}:{@minute.zero_pad(2)}" }

// Returns the song slots of the seven days from `start`, in the order that they go on air.
pub fn week_slots(clocks: [HourClock], start: WeekStart) -> List<Slot> {
  claim is_week_of(result, clocks, start)

  var slots = List<Slot>()
  for offset in 0..7 {
    invariant are_slots_before(slots, clocks, start, minute_number(start, offset * 24, 0))

    date = start.plus_days(offset) else panic("a whole week follows a WeekStart")
    proof time.date_round_trip_from_day(time.epoch_day(start) + offset)
    for hour in 0..24 {
      invariant are_slots_before(slots, clocks, start, minute_number(date, hour, 0))

      chosen = find_clock(clocks, day_of(date), hour) else continue
      listed = clocks[chosen].slots
      for at, slot in listed {
        invariant are_slots_before(
          slots,
          clocks,
          start,
          minute_number(date, hour, minute_after(listed[..at])),
        )

        slots.push(Slot { date, hour, minute: slot.minute, source: slot.source() })
      }
    }
  }

  slots
}

// Returns the position of a clock that gets no hour of the week, as when it's listed after one for
// every hour.
pub fn find_unused(clocks: [HourClock]) -> Int? {
  var is_used = List.filled(clocks.size, false)
  for day in Day.all {
    for hour in 0..24 {
      if find_clock(clocks, day, hour) is some(chosen) { is_used[chosen] = true }
    }
  }

  is_used.find(false)
}

// An hour follows the first clock that covers it.
fn find_clock(clocks: [HourClock], day: Day, hour: Hour) -> Int? {
  clocks.find_where(clock => clock.covers(day, hour))
}

fn HourClock.covers(self, day: Day, hour: Hour) -> Bool {
  (@days?.has(day) else true) and (@hours?.has(hour) else true)
}

fn day_of(date: time.Date) -> Day {
  claim result == match date.weekday() {
    1 => Day.mon
    2 => :tue
    3 => :wed
    4 => :thu
    5 => :fri
    6 => :sat
    else => :sun
  }

  Day.all[date.weekday() - 1]
}

// ## The week, as the claims state it

// They're exactly the slots that the clocks mark, in the order that they go on air.
pub spec fn is_week_of(slots: [Slot], clocks: [HourClock], start: time.Date) -> Bool {
  opaque  // Otherwise the proof of main's `run` spends most of its time in here.
  is_in_air_order(slots)
    and (every slot in slots { is_marked(slot, clocks, start) })
    and every slot: Slot {
      if is_marked(slot, clocks, start) { slots.has(slot) }
    }
}

// Counts minutes by the wall clock, from the start of 1970.
spec fn minute_number(date: time.Date, hour: Int, minute: Int) -> Int {
  (time.epoch_day(date) * 24 + hour) * 60 + minute
}

spec fn Slot.air_time(self) -> Int { minute_number(@date, @hour, @minute) }

// Each slot goes on air later than all those before it.
spec fn is_in_air_order(slots: [Slot]) -> Bool {
  every later in 0..slots.size {
    every earlier in 0..later { slots[earlier].air_time() < slots[later].air_time() }
  }
}

spec fn is_in_hours_of(slot: Slot, clock: HourClock) -> Bool {
  (if clock.days is some(days) { days.has(slot.day()) })
    and (if clock.hours is some(hours) { hours.has(slot.hour) })
}

// The slot is in the week, and the first clock that covers its hour lists it.
spec fn is_marked(slot: Slot, clocks: [HourClock], start: time.Date) -> Bool {
  0 <= time.epoch_day(slot.date) - time.epoch_day(start) < 7 and any chosen in 0..clocks.size {
    is_in_hours_of(slot, clocks[chosen])
      and (every earlier in 0..chosen { not is_in_hours_of(slot, clocks[earlier]) })
      and any listed in clocks[chosen].slots {
        listed.minute == slot.minute and match slot.source {
          :category(name) => listed.category == name
          :song(id) => listed.song == id
        }
      }
  }
}

// These are all of the week's slots that go on air before the minute `end`, in order.
spec fn are_slots_before(slots: [Slot], clocks: [HourClock], start: time.Date, end: Int) -> Bool {
  is_in_air_order(slots)
    and (every slot in slots { is_marked(slot, clocks, start) and slot.air_time() < end })
    and every slot: Slot {
      if is_marked(slot, clocks, start) and slot.air_time() < end { slots.has(slot) }
    }
}

spec fn minute_after(done: [ClockSlot]) -> Int {
  if done.last() is some(slot) { slot.minute + 1 } else { 0 }
}
