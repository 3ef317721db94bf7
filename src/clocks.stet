// The clocks that say where an hour's song slots are, and the week of slots that they make.
import json { Json }
import time

pub type Day = mon | tue | wed | thu | fri | sat | sun
pub type Hour = Int where 0 <= it <= 23
pub type Minute = Int where 0 <= it <= 59
pub type Category = Text where not it.is_blank(), "can't be blank"

pub data ClockSlot is Json { minute: Minute, category: Category }

pub type ClockSlots = List<ClockSlot>
  where every at in 1..it.size { it[at - 1].minute < it[at].minute },
    "must be in order of their minutes, with no minute twice"

// A clock with no `days` is for every day, and one with no `hours` is for every hour.
pub data HourClock is Json { days: List<Day>?, hours: List<Hour>?, slots: ClockSlots }

pub type WeekStart = time.Date
  where it.plus_days(6) is not none, "is too late for a whole week to follow"

pub data Slot { date: time.Date, hour: Hour, minute: Minute, category: Category }

pub fn Slot.day(self) -> Day { day_of(@date) }

pub fn Slot.time(self) -> Text { "{@hour.zero_pad(2)}:{@minute.zero_pad(2)}" }

// Returns the song slots of the seven days from `start`, in the order that they go on air.
pub fn week_slots(clocks: [HourClock], start: WeekStart) -> List<Slot> {
  var slots = List<Slot>()
  for offset in 0..7 {
    date = start.plus_days(offset) else panic("a whole week follows a WeekStart")
    for hour in 0..24 {
      chosen = find_clock(clocks, day_of(date), hour) else continue
      for slot in clocks[chosen].slots {
        slots.push(Slot { date, hour, minute: slot.minute, category: slot.category })
      }
    }
  }

  slots
}

// Returns the position of a clock that gets no hour of the week, as when it's listed after one for
// every hour.
pub fn find_unused(clocks: [HourClock]) -> Int? {
  var is_used = List.filled(clocks.size, false)
  for day in Day.all {
    for hour in 0..24 {
      if find_clock(clocks, day, hour) is some(chosen) { is_used[chosen] = true }
    }
  }

  is_used.find(false)
}

// An hour follows the first clock that covers it.
fn find_clock(clocks: [HourClock], day: Day, hour: Hour) -> Int? {
  clocks.find_where(clock => clock.covers(day, hour))
}

fn HourClock.covers(self, day: Day, hour: Hour) -> Bool {
  (@days?.has(day) else true) and (@hours?.has(hour) else true)
}

fn day_of(date: time.Date) -> Day { Day.all[date.weekday() - 1] }
