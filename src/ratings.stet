// A site's dated speed ratings. Each holds from its day until the next one.
import server/store
import ./dated { Dated, governs, has_one_from }
import ./units { Day, Speed }

pub data Rating { from: Day, speed: Speed }

pub Rating is Dated {
  fn day(self) -> Day { @from }
}

pub type Ratings { pub readonly entries: List<Rating> }
  claim @entries.size >= 1
  claim every i in 1..@entries.size { @entries[i - 1].from < @entries[i].from }

pub Ratings is store.Row

pub fn Ratings.new(first: Rating) -> Ratings { Ratings { entries: [first] } }

pub fn Ratings.first_day(self) -> Day { @entries[0].from }

// Returns none for a day before the first rating.
pub fn Ratings.speed_on(self, day: Day) -> Speed? {
  claim (result is none) == (day < @first_day())
  claim every rating in @entries {
    if governs(@entries, rating.from, day) { result == rating.speed }
  }

  dated.in_force(@entries, day)?.speed
}

// For a site that has no ratings at all, or none yet on a day that has work or a count of cores.
// This has a name so that callers can claim not to reach it.
pub fn rating_is_missing() -> never {
  panic("every site has a rating, and so does each day on which it has work or a count")
}

// Adds a rating, or corrects the one with the same date.
pub fn Ratings.set(edit self, rating: Rating) {
  claim dated.only_sets(@entries, old @entries, rating)
  claim every day: Day {
    if governs(old @entries, rating.from, day) {
      @speed_on(day) == rating.speed
    } else {
      @speed_on(day) == (old self).speed_on(day)
    }
  }

  claim @first_day() == min((old self).first_day(), rating.from)

  dated.set(edit @entries, rating)
}

pub type RemoveError = no_such_rating | first_rating

// Removes a rating, so that the one before it lasts longer. The first has to stay, or days that
// were already charged could be left with no speed.
pub fn Ratings.remove(edit self, from: Day) {
  claim @first_day() == (old self).first_day()
  claim if fails { identical(self, old self) }
  claim (fails :no_such_rating) == not has_one_from(old @entries, from)
  claim (fails :first_rating) == (from == (old self).first_day())

  // The days that it covered get the speed of the day before it, and the others keep theirs.
  claim if succeeds {
    every day: Day {
      @speed_on(day)
        == (old self).speed_on(if governs(old @entries, from, day) { from - 1 } else { day })
    }
  }

  at = @entries.find_where(rating => rating.from == from) else fail RemoveError.no_such_rating
  if at == 0 { fail RemoveError.first_rating }
  _ = @entries.remove(at)
  prove every day: Day {
    @speed_on(day)
      == (old self).speed_on(if governs(old @entries, from, day) { from - 1 } else { day })
  } by {
    removal_reprices(old self, self, at, day)
  }
}

proof fn removal_reprices(before: Ratings, after: Ratings, at: Int, day: Day) {
  require 0 < at < before.entries.size, after.entries == before.entries.without(at)

  spec from = before.entries[at].from
  claim after.speed_on(day)
    == before.speed_on(if governs(before.entries, from, day) { from - 1 } else { day })

  if day >= before.first_day() {
    spec i = before.position_on(day)
    speed_at(before, i, day)
    if i == at {
      prove governs(before.entries, from, day)

      // The previous rating was in force until this one began, and now it runs on.
      speed_at(before, at - 1, from - 1)
      speed_at(after, at - 1, day)
    } else {
      speed_at(after, if i < at { i } else { i - 1 }, day)
    }
  }
}

spec fn Ratings.is_in_force(self, at: Int, day: Day) -> Bool {
  0 <= at < @entries.size
    and @entries[at].from <= day
    and (at == @entries.size - 1 or day < @entries[at + 1].from)
}

spec fn Ratings.position_on(self, day: Day) -> Int {
  claim day < @first_day() or @is_in_force(result, day)

  (@entries.find_where(rating => rating.from > day) else @entries.size) - 1
}

proof fn speed_at(ratings: Ratings, at: Int, day: Day) {
  require ratings.is_in_force(at, day)

  claim governs(ratings.entries, ratings.entries[at].from, day)
  claim ratings.speed_on(day) == ratings.entries[at].speed
}
