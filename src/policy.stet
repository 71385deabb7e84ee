// The grid-wide numbers that the operator chooses, and what they promise to a group.
import settings
import ./fading { Fade }
import ./jobs { seconds_per_day }
import ./units { Amount, Percent, Share, whole }

const max_capacity = 1_000_000_000_000

// The units that the whole grid delivers in a second, until the earliest count of a site's cores.
pub type Capacity = Int where 1 <= it <= max_capacity

pub data Policy { capacity: Capacity, fade: Fade }

fn read_fade(text: Str) -> Fade? { Fade.of(try Percent.read(text)) }

pub fn from_settings() -> Policy {
  capacity =
    settings.int("CAPACITY", 1, max_capacity) else fail settings.invalid("CAPACITY", "is required")
  fade = settings.parsed("DAILY_FADE", read_fade, "a percentage from 0.01 to 100") else 10
  Policy { capacity, fade }
}

// What a share of the grid delivers in a day.
fn Policy.daily_share(self, share: Share) -> Amount {
  grid_day = i128(@capacity) * seconds_per_day * 100
  grid_day * i128(share.units) / whole
}

// The faded usage that a group would settle at if it used exactly its share every day. It's
// the allowance until the earliest count.
pub fn Policy.allowance(self, share: Share) -> Amount {
  // The share of a day of the whole grid, over the daily fade, in hundredths and rounded down.
  claim result == @capacity * 86_400 * 100 * share.units / @fade.units
  claim (result == 0) == (share == 0)

  @daily_share(share) * whole / i128(@fade.units)
}
