import time

fn date_in(rule: DateRule, year: time.Year) -> Text {
  "{time.Date.from_day_number(rule.day_in(year))}"
}

test date_in {
  :weekday(3, 2, 0), 2027  => "2027-03-14"
  :weekday(11, 1, 0), 2027 => "2027-11-07"
  :weekday(11, 1, 0), 2026 => "2026-11-01"
  :weekday(12, 5, 5), 2027 => "2027-12-31"
}

test "week five is the last, whether the month has four of that weekday or five" {
  expect date_in(:weekday(3, 5, 0), 2027) == "2027-03-28"
  expect date_in(:weekday(10, 5, 0), 2027) == "2027-10-31"
  expect date_in(:weekday(2, 5, 4), 2024) == "2024-02-29"
  expect date_in(:weekday(2, 5, 1), 2100) == "2100-02-22"
}

test "a Julian day is the same date in every year" {
  year = each(2027, 2028)
  expect date_in(:julian(1), year) == "{year}-01-01"
  expect date_in(:julian(59), year) == "{year}-02-28"
  expect date_in(:julian(60), year) == "{year}-03-01"
  expect date_in(:julian(365), year) == "{year}-12-31"
}

test "a plain number counts from 0, and counts 29 February" {
  expect date_in(:day_of_year(0), 2027) == "2027-01-01"
  expect date_in(:day_of_year(59), 2027) == "2027-03-01"
  expect date_in(:day_of_year(59), 2028) == "2028-02-29"
  expect date_in(:day_of_year(365), 2028) == "2028-12-31"
  expect date_in(:day_of_year(365), 2027) == "2028-01-01"
}
