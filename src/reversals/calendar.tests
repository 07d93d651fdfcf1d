import ./samples { january }

fn window_of(holidays: [Date], batch_date: Date, length: BusinessDays) -> Window {
  Window.new(Calendar.new(holidays), batch_date, length) else panic("that's a business day")
}

test "weekends don't count" {
  window = window_of([], january(11), 5)
  expect window.timing(january(12)) == :too_early
  expect window.timing(january(11)) == :in_time
  expect window.timing(january(4)) == :in_time
  expect window.timing(january(3)) == :too_late
}

test "a holiday adds a day, unless it's at a weekend" {
  expect window_of([], january(19), 5).timing(january(11)) == :too_late
  expect window_of([january(18)], january(19), 5).timing(january(11)) == :in_time
  expect window_of([january(16)], january(19), 5).timing(january(11)) == :too_late
}

test "a holiday that's listed twice adds one day" {
  window = window_of([january(18), january(1), january(18)], january(20), 5)
  expect window.timing(january(12)) == :in_time
  expect window.timing(january(11)) == :too_late
}

test "for an original at a weekend, Monday is the first day" {
  expect window_of([], january(11), 1).timing(january(each(9, 10))) == :in_time
  expect window_of([], january(12), 1).timing(january(each(9, 10))) == :too_late
}

test "a window of no days allows only the same day" {
  window = window_of([], january(11), 0)
  expect window.timing(january(11)) == :in_time
  expect window.timing(january(10)) == :too_late
}

test "a batch can't be dated on a weekend or a holiday" {
  expect Window.new(Calendar.new([january(18)]), january(each(16, 17, 18)), 5) is none
}

test "a window can reach back to the first date that there is" {
  first = Date { year: 0, month: 1, day: 1 }
  monday = Date { year: 0, month: 1, day: 10 }
  expect window_of([], monday, Int.max_value()).timing(first) == :in_time
  expect window_of([], monday, 5).timing(first) == :too_late
}
