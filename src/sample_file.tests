const day = Date { year: 1970, month: 1, day: 2 }

expect parse(day, "0105", "12 0\n", 5) == Sample { slot: 301, inbound: 12, outbound: 0 }
expect parse(day, "0000", "18446744073709551615 1\n", 5).inbound == u64.max_value()

test "a name has to be the start of an interval" {
  name = each("0103", "2400", "0060", "105", "+105", "0105.tmp", "")
  expect parse(day, name, "1 2\n", 5) fails :bad_name
}

test "no part of a file is taken for a sample" {
  whole = "1200 3400\n"
  expect parse(day, "0000", whole[..each(0..whole.size)], 5) fails :unfinished
}

test "anything but two whole numbers is refused" {
  line = each("", "1", "1 ", " 1", "-1 2", "1.5 2", "U U", "1 2 3", "1 2\n3 4", "\0\0 \0")
  expect parse(day, "0000", "{line}\n", 5) fails :bad_contents
  expect parse(day, "0000", "18446744073709551616 1\n", 5) fails :bad_contents
}
