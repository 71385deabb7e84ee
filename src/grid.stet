// The whole grid's capacity on each day, past and future, and the allowance that a share of it
// earns.
import ./fading { left_overnight }
import ./jobs { seconds_per_day }
import ./policy { Policy }
import ./units { Amount, Day, Share, whole }

// From this day until the next step, the sites offer this many hundredths of a unit each second.
pub data Step { from: Day, offered: Int }

// The first step is on the day of the earliest count.
pub type Grid { pub readonly policy: Policy, pub readonly steps: List<Step> = [] }
  claim every i in 1..@steps.size { @steps[i - 1].from < @steps[i].from }

// A grid with no counts.
pub fn Grid.new(policy: Policy) -> Grid { Grid { policy } }

pub spec fn Grid.is_counted(self, day: Int) -> Bool { @steps.size > 0 and @steps[0].from <= day }

// It's none for a day before the earliest count.
pub spec fn Grid.offered_on(self, day: Int) -> Int? {
  claim (result is not none) == @is_counted(day)

  @steps.last_where(step => step.from <= day)?.offered
}

pub spec fn Grid.capacity_on(self, day: Int) -> Int {
  max(@offered_on(day) else @policy.capacity * 100, 100)
}

pub fn Grid.add_step(edit self, step: Step) {
  require @steps.is_empty() or @steps[@steps.size - 1].from < step.from

  claim @policy == old @policy and @steps == old @steps + [step]
  claim every day: Int {
    @offered_on(day)
      == if day >= step.from { some(step.offered) } else { (old self).offered_on(day) }
  }

  @steps.push(step)
}

// The units that the whole grid delivers in each second of this day.
pub fn Grid.capacity(self, day: Int) -> Amount {
  claim result == @capacity_on(day)

  begun = @steps.partition_point(step => step.from <= day)
  if begun == 0 { @policy.capacity * 100 } else { max(@steps[begun - 1].offered, 100) }
}

// The allowance as README.md defines it.
pub spec fn Grid.allowance_on(self, share: Share, day: Int) -> Int {
  decreases day - (@steps.first()?.from else 0) + 1

  claim result >= 0 and (result == 0) == (share == 0)

  if not @is_counted(day) { return @policy.allowance(share) }
  left_overnight(@allowance_on(share, day - 1), @policy.fade)
    + share.units * @capacity_on(day) * 86_400 / 10_000
}

pub fn Grid.allowance(self, share: Share, today: Day) -> Amount {
  claim result == @allowance_on(share, today)

  var allowance = @policy.allowance(share)
  first = @steps.first() else return allowance
  for day in first.from..today + 1 {
    // Each day starts from the allowance of the day before, and the first from the setting's.
    invariant allowance == @allowance_on(share, day - 1)

    allowance = @next_allowance(allowance, share, day)
  }

  allowance
}

// The allowance on `day`, given that of the day before. This suits the days before the earliest
// count too, since on those the fade takes away just what the share adds.
pub fn Grid.next_allowance(self, previous: Amount, share: Share, day: Int) -> Amount {
  claim if previous == @allowance_on(share, day - 1) { result == @allowance_on(share, day) }

  earned = @capacity(day) * seconds_per_day * i128(share.units) / whole
  fading.overnight(previous, @policy.fade) + earned
}

pub proof fn a_larger_share_has_no_less(grid: Grid, larger: Share, smaller: Share, day: Int) {
  require larger >= smaller
  decreases day - (grid.steps.first()?.from else 0) + 1

  claim grid.allowance_on(larger, day) >= grid.allowance_on(smaller, day)

  if grid.is_counted(day) { a_larger_share_has_no_less(grid, larger, smaller, day - 1) }
}
