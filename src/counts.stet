// A site's dated counts of the cores that it offers. Each holds from its day until the next one.
import server/store
import ./units { Day }

// It's 0 in a downtime.
pub type CoreCount = Int where 0 <= it <= 1_000_000

pub type CountDay = Day where it >= 0

pub data Count { from: CountDay, cores: CoreCount }

pub type Counts { pub readonly entries: List<Count> = [] }
  claim every i in 1..@entries.size { @entries[i - 1].from < @entries[i].from }

pub Counts is store.Row

pub fn Counts.new() -> Counts { Counts {} }

// Returns none for a day before the first count.
pub fn Counts.cores_on(self, day: Day) -> CoreCount? {
  claim (result is none) == @entries.all(count => count.from > day)
  claim every count in @entries {
    if count.from <= day and not @entries.any(other => count.from < other.from <= day) {
      result == count.cores
    }
  }

  begun = @entries.partition_point(count => count.from <= day)
  if begun == 0 { none } else { @entries[begun - 1].cores }
}

// Adds a count, or corrects the one with the same date.
pub fn Counts.set(edit self, count: Count) {
  claim every other: Count {
    @entries.has(other)
      == if other.from == count.from { other == count } else { (old @entries).has(other) }
  }

  at = @entries.partition_point(other => other.from < count.from)
  if at < @entries.size and @entries[at].from == count.from {
    @entries[at] = count
  } else {
    @entries.insert(at, count)
  }
}

// Returns false if no count has that date.
pub fn Counts.remove(edit self, from: Day) -> Bool {
  claim result == (old @entries).any(count => count.from == from)
  claim every other: Count {
    @entries.has(other) == (other.from != from and (old @entries).has(other))
  }

  at = @entries.find_where(count => count.from == from) else return false
  _ = @entries.remove(at)
  true
}
