// Reads a time zone from a one-line rule, such as EST5EDT,M3.2.0,M11.1.0, with no zone database.

pub module

must not panic

import ./src/calendar
import ./src/local_time

pub type LocalTime = local_time.LocalTime
pub type Year = local_time.Year
pub type Month = calendar.Month
pub type Day = local_time.Day
pub type Hour = local_time.Hour
pub type MinuteOrSecond = local_time.MinuteOrSecond
