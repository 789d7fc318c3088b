// The game's calendar has four weekends in every month. Week 0 begins January of year 1.

pub const weeks_per_month = 4
pub const weeks_per_year = 12 * weeks_per_month

// The company trades from April of year 1 to the end of October of year 3.
pub const opening_week = 3 * weeks_per_month
pub const closing_week = 2 * weeks_per_year + 10 * weeks_per_month - 1

pub type Week = Int where it >= 0

pub table Day | title: Str {
  saturday    | "Saturday"
  sunday      | "Sunday"
}

pub table Month | title: Str {
  january       | "January"
  february      | "February"
  march         | "March"
  april         | "April"
  may           | "May"
  june          | "June"
  july          | "July"
  august        | "August"
  september     | "September"
  october       | "October"
  november      | "November"
  december      | "December"
}

// Which of its month's weekends a week has.
pub table Weekend | title: Str {
  first           | "1st"
  second          | "2nd"
  third           | "3rd"
  fourth          | "4th"
}

pub fn year_of(week: Week) -> Int { week / weeks_per_year + 1 }

pub fn month_of(week: Week) -> Month { Month.all[week % weeks_per_year / weeks_per_month] }

pub fn weekend_of(week: Week) -> Weekend {
  claim Int(result) == week % 4

  Weekend.all[week % weeks_per_month]
}

pub fn Month.short_title(self) -> Text { @title.first_bytes(3) }

pub fn month_and_year(week: Week) -> Text { "{month_of(week).title}, year {year_of(week)}" }

pub fn long_date(week: Week) -> Text {
  "{weekend_of(week).title} weekend of {month_and_year(week)}"
}

pub fn month_and_week(week: Week) -> Text {
  "{month_of(week).short_title()} wk {week % weeks_per_month + 1}"
}

pub fn short_date(week: Week) -> Text { "{month_and_week(week)}, Y{year_of(week)}" }

expect long_date(opening_week) == "1st weekend of April, year 1"
expect long_date(closing_week) == "4th weekend of October, year 3"
expect short_date(47) == "Dec wk 4, Y1"
expect short_date(48) == "Jan wk 1, Y2"
