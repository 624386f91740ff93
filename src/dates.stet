import time { Date }

// No two dates are this many days apart, so no mail is younger.
pub const least_age = -7_000_000

// Dates from outside are refused unless they're from 1970 to about today.
pub fn shifted(date: Date, days: Int) -> Date {
  date.plus_days(days) else panic("the service's dates are far from the ends of the calendar")
}
