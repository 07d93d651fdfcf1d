// Business days, and the window in which an entry can still be reversed.
import time { Date, DayNumber }

// Every day from Monday to Friday is a business day, unless it's a holiday.
pub type Calendar { pub readonly holidays: Set<Int> }  // They're held as day numbers.

pub fn Calendar.new(holidays: [Date]) -> Calendar {
  claim every day: Int {
    result.holidays.has(day) == any holiday in holidays { holiday.day_number() == day }
  }

  var days = Set<Int>()
  for holiday in holidays { days.add(holiday.day_number()) }
  Calendar { holidays: days }
}

// Day 0 is January 1, 1970, which was a Thursday. So day 2 was a Saturday, and day 3 a Sunday.
pub spec fn Calendar.is_open(self, day: Int) -> Bool {
  day.floor_mod(7) != 2 and day.floor_mod(7) != 3 and not @holidays.has(day)
}

// Counts the business days after the day `since`, up to and including the day `until`.
pub spec fn Calendar.business_days(self, since: Int, until: Int) -> Int {
  range_list(since + 1, until + 1).count(day => @is_open(day))
}

pub fn Calendar.is_business_day(self, date: Date) -> Bool {
  claim result == @is_open(date.day_number())

  date.weekday() <= 5 and not @holidays.has(date.day_number())
}

pub type BusinessDays = Int where it >= 0

// The dates of the originals that a batch may reverse.
pub type Window {
  pub readonly calendar: Calendar,
  pub readonly batch_date: Date,
  pub readonly length: BusinessDays,
  first_day: DayNumber,
}
  // A batch that was dated on a closed day would take effect later, perhaps after the window.
  claim @calendar.is_open(@batch_date.day_number())
  claim every day: DayNumber {
    (day >= @first_day) == (@calendar.business_days(day, @batch_date.day_number()) <= @length)
  }

// Returns none if `batch_date` isn't a business day.
pub fn Window.new(take calendar: Calendar, batch_date: Date, length: BusinessDays) -> Window? {
  claim (result is not none) == (old calendar).is_open(batch_date.day_number())
  claim if result is some(window) {
    identical(window.calendar, old calendar)
      and window.batch_date == batch_date
      and window.length == length
  }

  if not calendar.is_business_day(batch_date) { return none }
  first_day = calendar.first_day_within(length, batch_date.day_number())
  Window { calendar, batch_date, length, first_day }
}

// Returns the earliest day that's at most `length` business days before `last_day`.
fn Calendar.first_day_within(self, length: BusinessDays, last_day: DayNumber) -> DayNumber {
  claim every day: DayNumber { (day >= result) == (@business_days(day, last_day) <= length) }

  var first_day = last_day, counted = 0
  while DayNumber.of(first_day - 1) is some(day_before) {
    invariant first_day <= last_day and counted == @business_days(first_day, last_day) <= length

    if @is_business_day(Date.from_day_number(first_day)) {
      if counted == length { break }
      counted += 1
    }

    first_day = day_before
  }

  first_day
}

pub type Timing = in_time | too_early | too_late

// Says whether the batch comes in time to reverse an original that has this date.
pub fn Window.timing(self, original_date: Date) -> Timing {
  spec since = original_date.day_number()
  spec until = @batch_date.day_number()

  claim (result is :too_early) == (since > until)
  claim (result is :too_late) == (@calendar.business_days(since, until) > @length)

  if original_date > @batch_date { return :too_early }
  if original_date.day_number() < @first_day { :too_late } else { :in_time }
}
