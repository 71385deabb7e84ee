// Converting core-seconds at a site into the common unit.
import ./jobs { Job }
import ./ratings { rating_is_missing, Ratings }
import ./units { Amount, Day, Speed }

// What some work on one day at one site is charged.
pub data Charge { day: Day, core_seconds: Size, speed: Speed, amount: Amount }

pub fn charge_for(ratings: Ratings, day: Day, core_seconds: Size) -> Charge {
  claim result.day == day and result.core_seconds == core_seconds
  claim ratings.speed_on(day) == result.speed
  claim result.amount == core_seconds * result.speed.units
  claim before rating_is_missing() { day < ratings.first_day() }

  speed = ratings.speed_on(day) else rating_is_missing()
  Charge { day, core_seconds, speed, amount: i128(core_seconds) * i128(speed.units) }
}

pub data Bill { days: List<Charge>, total: Amount }

// Charges each day of a job at that day's rating.
pub fn bill_for(job: Job, ratings: Ratings) -> Bill {
  claim result.days.sum(charge => charge.amount) == result.total
  claim result.days.sum(charge => charge.core_seconds) == job.core_seconds()
  claim every charge in result.days {
    ratings.speed_on(charge.day) == charge.speed
      and charge.amount == job.billed_cores * job.seconds_on(charge.day) * charge.speed.units
  }

  claim every i, charge in result.days {
    charge.day == job.first_day() + i
      and charge.core_seconds == job.billed_cores * job.seconds_on(charge.day)
  }

  claim before rating_is_missing() { job.first_day() < ratings.first_day() }

  var days = List<Charge>(), total: Amount = 0
  for piece in job.pieces() {
    charge = charge_for(ratings, piece.day, piece.core_seconds)
    total += charge.amount
    days.push(charge)
  }

  Bill { days, total }
}
