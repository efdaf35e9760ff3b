fn span_of(period: Str, interval: Interval) -> Span {
  (Period.read(period) else panic("the tests name real periods")).span(interval)
}

expect span_of("1970-01-02", 5) == Span { first: 288, end: 576 }
expect span_of("2026-10-25", 5).size() == 288  // Frankfurt's clocks go back on this day.
expect span_of("2028-02", 15).size() == 29 * 96
expect format(span_of("2026-12", 5).end - 1, 5) == "2026-12-31T23:55Z"
expect Period.read("2026-02-30") is none
expect Interval.of(7) is none and Interval.of(0) is none and Interval.of(2880) is none

test "a day lies in its month, and its first slot starts at midnight" (day: Date) {
  interval = each(1, 5, 1440)
  span = Period.day(day).span(interval)
  month = Period.month(day.year_month()).span(interval)
  expect month.first <= span.first and span.end <= month.end
  expect slot_starting(day.start_of_day(), interval) == span.first
  expect slot_starting(day.start_of_day() + 1s, interval) is none
}

test "a day is printed as running from its own midnight to another" (day: Date) {
  interval = each(1, 5, 1440)
  span = Period.day(day).span(interval)
  (from, until) = (format(span.first, interval), format(span.end, interval))
  expect from == "{day}T00:00Z"
  expect until.ends_with("T00:00Z") and until != from
}
