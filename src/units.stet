// The names and quantities that the whole service shares.

import time

const name_letters = ascii_set_where(c => c is 'a'..='z' | '0'..='9' | '-' | '_')

// A group's or a site's name. It has one spelling, so "ATLAS" can't be metered apart from "atlas".
pub type Name = Text
  where 1 <= it.size <= 64 and it.bytes.all(c => name_letters.has(c)),
    "must be 1 to 64 of a-z, 0-9, - and _"

pub type Percent = Decimal(2)

// The part of the grid that a group is promised.
pub type Share = Percent where 0 <= it <= 100

// The number of a Percent's `units` in 100%.
pub const whole = 10_000

// A day in UTC, counted from 1970-01-01.
pub type Day = time.DayNumber

pub type Hundredths = Decimal(2)

// How many common units one core of a site delivers in a second, such as its HEPScore per core.
pub type Speed = Hundredths where 0.01 <= it <= 10_000
