// A site's dated speed ratings. Each holds from its day until the next one begins.
import server/store
import ./units { Day, Speed }

pub data Rating { from: Day, speed: Speed }

pub type Ratings { pub readonly entries: List<Rating> }
  claim @entries.size >= 1
  claim every i in 1..@entries.size { @entries[i - 1].from < @entries[i].from }

pub Ratings is store.Row

pub fn Ratings.new(first: Rating) -> Ratings { Ratings { entries: [first] } }

pub fn Ratings.first_day(self) -> Day { @entries[0].from }

// Whether a rating that's dated `from` would be the one in force on `day`.
pub spec fn Ratings.governs(self, from: Day, day: Day) -> Bool {
  from <= day and every other in @entries { not (from < other.from <= day) }
}

// Returns none for a day before the first rating.
pub fn Ratings.speed_on(self, day: Day) -> Speed? {
  claim (result is none) == (day < @first_day())
  claim every rating in @entries {
    if @governs(rating.from, day) { result == rating.speed }
  }

  begun = @entries.partition_point(rating => rating.from <= day)
  if begun == 0 { none } else { @entries[begun - 1].speed }
}

// Adds a rating, or corrects the one with the same date.
pub fn Ratings.set(edit self, rating: Rating) {
  claim every day: Day {
    if (old self).governs(rating.from, day) {
      @speed_on(day) == rating.speed
    } else {
      @speed_on(day) == (old self).speed_on(day)
    }
  }

  at = @entries.partition_point(other => other.from < rating.from)
  if at < @entries.size and @entries[at].from == rating.from {
    @entries[at] = rating
  } else {
    @entries.insert(at, rating)
  }
}

pub type RemoveError = no_such_rating | first_rating

// Removes a rating, so that the one before it lasts longer. The first has to stay, or days that
// were already charged could be left with no speed.
pub fn Ratings.remove(edit self, from: Day) {
  claim @first_day() == (old self).first_day()
  claim if fails { identical(self, old self) }

  at = @entries.find_where(rating => rating.from == from) else fail RemoveError.no_such_rating
  if at == 0 { fail RemoveError.first_rating }
  _ = @entries.remove(at)
}
