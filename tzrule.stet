// Reads a time zone from a one-line rule, such as EST5EDT,M3.2.0,M11.1.0, with no zone database.

pub module
