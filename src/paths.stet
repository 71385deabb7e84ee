// Reading the parts of a path that name something to create. The router answers 404 if a path
// doesn't fit a Name or a Date, which only suits a lookup. So a route that creates takes a Str, and
// reads it here, ahead of its body.
import error
import time { Date }
import ./units { Name }

pub fn new_name(field: Str, text: Str) -> Name {
  error.check_field(field, Name.of(text), "must be 1 to 64 of a-z, 0-9, - and _")
}

pub fn new_date(field: Str, text: Str) -> Date {
  error.check_field(field, Date.parse(text), "must be a real date in the form YYYY-MM-DD")
}
