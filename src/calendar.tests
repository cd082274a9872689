import time

test is_leap_year {
  2024 => true
  2027 => false
  1900 => false
  2000 => true
  0    => true
  -4   => true
  -100 => false
}

test "every month from the year 0 to 9999 agrees with std's calendar" {
  for year in 0..=9999 {
    for month in 1..=12 {
      first = time.Date { year, month, day: 1 }
      expect first_of_month(year, month) == first.day_number()
      expect days_in_month(year, month) == time.days_in_month(year, month)
      expect weekday_of(first.day_number()) == first.weekday() % 7
      expect year_of(first.day_number()) == year
    }
  }
}

test "the calendar repeats every 400 years, however far away" {
  cycles = each(-400_000_000, -6, -5, 25, 400_000_000)
  for year in 2000..2400 {
    far_year = year + 400 * cycles
    first = first_of_year(far_year)
    expect first == first_of_year(year) + 146_097 * cycles
    expect year_of(first) == far_year and year_of(first - 1) == far_year - 1
  }
}
