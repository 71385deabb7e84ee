// How old usage fades. At each midnight, a fixed fraction of a group's usage is forgotten.
import ./units { Amount, Percent, whole }

// The fraction that's forgotten each day.
pub type Fade = Percent where 0.01 <= it <= 100

// What's left of `usage` after one midnight. Rounding down lets it reach zero in the end.
pub spec fn left_overnight(usage: Int, fade: Fade) -> Int { usage * (10_000 - fade.units) / 10_000 }

// The faded usage on the last of these days, given each day's charges, oldest first.
pub spec fn faded_sum(daily: [Amount], fade: Fade) -> Int {
  claim result >= 0

  last = daily.last() else return 0
  left_overnight(faded_sum(daily[..daily.size - 1], fade), fade) + last
}

pub fn overnight(usage: Amount, fade: Fade) -> Amount {
  claim result == left_overnight(usage, fade)

  // Nothing is held against a group forever.
  claim result < usage or usage == 0

  usage * i128(whole - fade.units) / whole
}

pub fn faded(daily: [Amount], fade: Fade) -> Amount {
  claim result == faded_sum(daily, fade)

  var usage: Amount = 0
  for charged in daily { usage = overnight(usage, fade) + charged }

  usage
}

// What's left of `usage` after some days with no new charges.
pub spec fn left_after(usage: Int, fade: Fade, days: Int) -> Int {
  if days <= 0 { usage } else { left_overnight(left_after(usage, fade, days - 1), fade) }
}
