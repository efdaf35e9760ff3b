// A tree's settings, and the rule for when a period has aged.
import json { Json }
import time { Date, YearMonth }
import ./calendar { Interval }

// Neither count includes the current day or month, which is never summarized.
pub data Policy { minutes: Interval, keep_sample_days: Size, keep_daily_months: Size }

pub Policy is Json { is_saved = true }

pub fn Policy.samples_are_due(self, day: Date, today: Date) -> Bool {
  claim result == not @keeps_day(day, today)
  claim if result { day.day_number() < today.day_number() }

  time.days_between(day, today) > @keep_sample_days
}

pub fn Policy.month_is_due(self, day: Date, today: Date) -> Bool {
  claim result == not @keeps_month(day.year_month(), today)
  claim if result { (day.year, day.month) < (today.year, today.month) }

  day.year_month().months_until(today.year_month()) > @keep_daily_months
}

// Whether this is one of the last `keep_sample_days` days before today, or is later.
pub spec fn Policy.keeps_day(self, day: Date, today: Date) -> Bool {
  day.day_number() >= today.day_number() - @keep_sample_days
}

// Whether this is one of the last `keep_daily_months` months before today's, or is later.
pub spec fn Policy.keeps_month(self, month: YearMonth, today: Date) -> Bool {
  month.year * 12 + month.month >= today.year * 12 + today.month - @keep_daily_months
}

test "a period is due once the days or months to keep have passed" {
  policy = Policy { minutes: 5, keep_sample_days: 2, keep_daily_months: 1 }
  today = Date { year: 2027, month: 1, day: 1 }
  expect not policy.samples_are_due(Date { year: 2026, month: 12, day: 30 }, today)
  expect policy.samples_are_due(Date { year: 2026, month: 12, day: 29 }, today)
  expect not policy.samples_are_due(Date { year: 9999, month: 12, day: 31 }, today)
  expect not policy.month_is_due(Date { year: 2026, month: 12, day: 1 }, today)
  expect policy.month_is_due(Date { year: 2026, month: 11, day: 30 }, today)
}
