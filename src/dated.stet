// Lists of dated entries, such as a site's ratings or its counts of cores. They're in order of
// date, and each entry is in force from its day until the next one's.
import ./units { Day }

pub trait Dated { day(self) -> Day }

// Ratings and Counts each claim this in full, since a saved type's claim is recorded with it.
spec fn is_in_order<T: Dated>(entries: [T]) -> Bool {
  every i in 1..entries.size { entries[i - 1].day() < entries[i].day() }
}

pub spec fn has_one_from<T: Dated>(entries: [T], from: Day) -> Bool {
  any entry in entries { entry.day() == from }
}

// Whether an entry that's dated `from` would be the one in force on `day`.
pub spec fn governs<T: Dated>(entries: [T], from: Day, day: Day) -> Bool {
  from <= day and every other in entries { not (from < other.day() <= day) }
}

// Whether `after` is `before` with this entry added, in place of any other of its date.
pub spec fn only_sets<T: Dated + Equal>(after: [T], before: [T], entry: T) -> Bool {
  every other: T {
    after.has(other) == if other.day() == entry.day() { other == entry } else { before.has(other) }
  }
}

// Returns none for a day before the first entry.
pub fn in_force<T: Dated + Plain>(entries: [T], day: Day) -> T? {
  proved require is_in_order(entries)

  begun = entries.partition_point(entry => entry.day() <= day)
  if begun == 0 { none } else { entries[begun - 1] }
}

// Adds an entry, or replaces the one with the same date.
pub fn set<T: Dated + Plain>(edit entries: List<T>, entry: T) {
  proved require is_in_order(entries)

  at = entries.partition_point(other => other.day() < entry.day())
  if at < entries.size and entries[at].day() == entry.day() {
    entries[at] = entry
  } else {
    entries.insert(at, entry)
  }
}
