// The names and quantities that the whole service shares.

import time

const name_letters = ascii_set_where(c => c is 'a'..='z' | '0'..='9' | '-' | '_')

// A group's or a site's name. It has one spelling, so "ATLAS" can't be metered apart from "atlas".
pub type Name = Text
  where 1 <= it.size <= 64 and it.bytes.all(c => name_letters.has(c)),
    "must be 1 to 64 of a-z, 0-9, - and _"

pub type Percent = Decimal(2)

// The part of the grid that a group is promised.
pub type Share = Percent where 0 <= it <= 100

// The number of a Percent's `units` in 100%.
pub const whole = 10_000

// A day in UTC, counted from 1970-01-01.
pub type Day = time.DayNumber

pub type Hundredths = Decimal(2)

// How many common units one core of a site delivers in a second, such as its HEPScore per core.
pub type Speed = Hundredths where 0.01 <= it <= 10_000

// Computing in the common unit, counted in hundredths. The unit is one second of a core whose speed
// is 1. A Speed has two places too, so a charge is never rounded.
pub type Amount = i128 where it >= 0

// Amounts are sent as text, since they can have more digits than a JSON reader would keep.
pub fn amount_text(amount: Amount) -> Text { "{amount / 100}.{Int(amount % 100).zero_pad(2)}" }

expect amount_text(5) == "0.05" and amount_text(123_450) == "1234.50"
