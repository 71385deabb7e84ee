// The whole grid's capacity on each day, past and future.
import ./policy { Policy }
import ./units { Amount, Day }

// From this day until the next step, the sites offer this many hundredths of a unit each second.
pub data Step { from: Day, offered: Int }

// The first step is on the day of the earliest count.
pub type Grid { pub readonly policy: Policy, pub readonly steps: List<Step> = [] }
  claim every i in 1..@steps.size { @steps[i - 1].from < @steps[i].from }

// A grid with no counts.
pub fn Grid.new(policy: Policy) -> Grid { Grid { policy } }

pub spec fn Grid.is_counted(self, day: Int) -> Bool { @steps.size > 0 and @steps[0].from <= day }

// Returns none for a day before the earliest count.
pub fn Grid.offered_on(self, day: Int) -> Int? {
  claim (result is not none) == @is_counted(day)

  begun = @steps.partition_point(step => step.from <= day)
  if begun == 0 { none } else { @steps[begun - 1].offered }
}

pub fn Grid.add_step(edit self, step: Step) {
  require @steps.is_empty() or @steps[@steps.size - 1].from < step.from

  claim @policy == old @policy and @steps == old @steps + [step]
  claim every day: Int {
    @offered_on(day)
      == if day >= step.from { some(step.offered) } else { (old self).offered_on(day) }
  }

  @steps.push(step)
}

// The units that the whole grid delivers in each second of this day.
pub fn Grid.capacity_on(self, day: Int) -> Amount {
  claim result >= 100

  max(@offered_on(day) else @policy.capacity * 100, 100)
}
