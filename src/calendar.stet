// Days at the marina.
import time
import tzdata

// Days are counted from 1970, so that a run of them is a range of numbers.
pub type Day = time.DayNumber

pub fn date_of(day: Day) -> time.Date { time.Date.from_day_number(day) }

pub fn is_time_zone(name: Str) -> Bool { tzdata.load(name) is not none }

// The day that the clocks in `time_zone` show at `now`.
pub fn day_at(now: Moment, time_zone: Str) -> Day {
  zone = tzdata.load(time_zone) else panic("a time zone is checked before it's saved")
  zone.to_local(now).date.day_number()
}
