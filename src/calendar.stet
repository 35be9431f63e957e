// Days and nights at the marina. A night goes by the day on which it begins.
import error
import time
import tzdata

// Days are counted from 1970, so that a run of them is a range of numbers.
pub type Day = time.DayNumber

// The first date that can be written, 0000-01-01.
pub const first_day: Day = -719_528

// The last date that can be written, 9999-12-31. No period has its night.
pub const last_day: Day = 2_932_896

pub fn date_of(day: Day) -> time.Date { time.Date.from_day_number(day) }

pub fn is_time_zone(name: Str) -> Bool { tzdata.load(name) is not none }

// The day that the clocks in `time_zone` show at `now`.
pub fn day_at(now: Moment, time_zone: Str) -> Day {
  zone = tzdata.load(time_zone) else panic("a time zone is checked before it's saved")
  zone.to_local(now).date.day_number()
}

// A run of nights. `until` is the morning after the last one, so another period may start that day
// without sharing a night.
pub data Period { from: Day, until: Day } where from < until

pub fn Period.between(from: time.Date, until: time.Date) -> Period {
  claim succeeds == (from.day_number() < until.day_number())
  claim if succeeds {
    result.from == from.day_number() and result.until == until.day_number()
  }

  if from.day_number() >= until.day_number() {
    fail error.bad_request("The second date must be after the first.", code: "no_nights")
  }

  Period { from: from.day_number(), until: until.day_number() }
}

pub fn Period.require_to_come(self, today: Day) {
  claim succeeds == (today <= @from)

  if @from < today {
    fail error.bad_request("The first night has passed.", code: "in_the_past")
  }
}

// Three years. Each released night is a stored row, so this limits what one holder can store.
const max_days_ahead = 1096

// Whether these nights can still be released or booked, as README.md has it.
pub spec fn Period.is_open(self, today: Day) -> Bool { today <= @from and @until <= today + 1096 }

pub fn Period.require_open(self, today: Day) {
  claim succeeds == @is_open(today)

  @require_to_come(today)
  if @until > today + max_days_ahead {
    fail error.bad_request("The last night is over three years away.", code: "too_far_ahead")
  }
}
