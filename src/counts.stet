// A site's dated counts of the cores that it offers. Each holds from its day until the next one.
import server/store
import ./dated { Dated, governs, has_one_from }
import ./units { Day }

// It's 0 in a downtime.
pub type CoreCount = Int where 0 <= it <= 1_000_000

pub type CountDay = Day where it >= 0

pub data Count { from: CountDay, cores: CoreCount }

pub Count is Dated {
  fn day(self) -> Day { @from }
}

pub type Counts { pub readonly entries: List<Count> = [] }
  claim every i in 1..@entries.size { @entries[i - 1].from < @entries[i].from }

pub Counts is store.Row

pub fn Counts.new() -> Counts { Counts {} }

// Returns none for a day before the first count.
pub fn Counts.cores_on(self, day: Day) -> CoreCount? {
  claim (result is none) == @entries.all(count => count.from > day)
  claim every count in @entries {
    if governs(@entries, count.from, day) { result == count.cores }
  }

  dated.in_force(@entries, day)?.cores
}

// Adds a count, or corrects the one with the same date.
pub fn Counts.set(edit self, count: Count) {
  claim dated.only_sets(@entries, old @entries, count)
  claim every day: Day {
    if governs(old @entries, count.from, day) {
      @cores_on(day) == count.cores
    } else {
      @cores_on(day) == (old self).cores_on(day)
    }
  }

  dated.set(edit @entries, count)
}

// Returns false if no count has that date.
pub fn Counts.remove(edit self, from: Day) -> Bool {
  claim result == has_one_from(old @entries, from)
  claim every other: Count {
    @entries.has(other) == (other.from != from and (old @entries).has(other))
  }

  at = @entries.find_where(count => count.from == from) else return false
  _ = @entries.remove(at)
  true
}
