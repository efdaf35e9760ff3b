// Days and months as spans of slots. Everything is in UTC, so each day has the same number of them.
import time { Date, YearMonth }
import ./tally { Slot, Span }

const minutes_per_day = 24 * 60

// The minutes from one sample to the next.
pub type Interval = Int
  where it > 0 and minutes_per_day % it == 0, "has to divide a day evenly, as 5 or 15 does"

pub type Period = day(Date) | month(YearMonth)

pub Period is Shown, FromText {
  misfit = "must be a day or a month, such as 2026-10-03 or 2026-10"

  fn text(self) -> Text {
    match self {
      :day(day) => "{day}"
      :month(month) => "{month}"
    }
  }

  fn read(text: Str) -> Period? {
    if Date.parse(text) is some(day) { :day(day) } else { :month(try YearMonth.parse(text)) }
  }
}

// The days from `first` to `last`, including both.
pub data Days { first: Date, last: Date }

pub fn Days.has(self, day: Date) -> Bool { @first <= day and day <= @last }

pub fn Period.days(self) -> Days {
  claim every day: Date {
    result.has(day) == match self {
      :day(only) => day == only
      :month(month) => day.year == month.year and day.month == month.month
    }
  }

  match self {
    :day(day) => Days { first: day, last: day }
    :month(month) => Days { first: month.first_day(), last: month.last_day() }
  }
}

pub fn Period.span(self, interval: Interval) -> Span { @days().span(interval) }

pub fn Period.year_month(self) -> YearMonth {
  match self {
    :day(day) => day.year_month()
    :month(month) => month
  }
}

pub fn Period.slots_in_month(self, interval: Interval) -> Size {
  claim every other: Period {
    if other.year_month() == @year_month() { other.span(interval).size() <= result }
  }

  Period.month(@year_month()).span(interval).size()
}

pub fn Days.span(self, interval: Interval) -> Span {
  // It has just the slots that start on those days.
  claim every slot: Slot {
    result.has(slot)
      == (@first.day_number() * 24 * 60 <= slot * interval < (@last.day_number() + 1) * 24 * 60)
  }

  slots_per_day = minutes_per_day / interval
  Span { first: @first.day_number() * slots_per_day, end: (@last.day_number() + 1) * slots_per_day }
}

pub proof fn days_do_not_overlap(day: Date, later: Date, interval: Interval) {
  require day.day_number() < later.day_number()

  claim Period.day(day).span(interval).end <= Period.day(later).span(interval).first
}

pub fn start_of(slot: Slot, interval: Interval) -> Moment {
  Moment.from_seconds(slot * interval * 60)
}

// Returns none if no slot starts at exactly that time.
pub fn slot_starting(at: Moment, interval: Interval) -> Slot? {
  slot = try Slot.of(at.seconds().floor_div(interval * 60))
  if start_of(slot, interval) == at { slot } else { none }
}

const end_of_9999 = Date { year: 9999, month: 12, day: 31 }.start_of_day() + 24h

// Formats a slot's start as in 2026-10-03T14:05Z.
pub fn format(slot: Slot, interval: Interval) -> Text {
  start = start_of(slot, interval)
  if start == end_of_9999 { return "10000-01-01T00:00Z" }  // No Date has this year.
  clock = time.time_of_day(start)
  "{time.date(start)}T{clock.hour.zero_pad(2)}:{clock.minute.zero_pad(2)}Z"
}
