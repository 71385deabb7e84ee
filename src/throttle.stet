// Holding back a group whose faded usage is over its allowance.
import ./fading { faded_sum, left_after }
import ./grid { Grid }
import ./ranking { Account }
import ./units { Amount, Day, Share }

// The most of the grid that schedulers should let the group occupy, or none if it isn't throttled.
// At twice its allowance, a group gets half of its share.
pub fn cap(account: Account) -> Share? {
  claim (result is none) == (account.usage <= account.allowance)

  // A throttle gives no more than the share, and never shuts out a group that has one.
  claim if result is some(percent) {
    percent <= account.share and (percent > 0 or account.share == 0)
  }

  // It's share * allowance / usage, rounded up.
  claim if result is some(percent) {
    (percent.units - 1) * account.usage
      < account.share.units * account.allowance
      <= percent.units * account.usage
  }

  if account.usage <= account.allowance { return none }
  withheld = i128(account.share.units) * (account.usage - account.allowance) / account.usage
  Share.units(account.share.units - Int(withheld))
}

// Whether a group that stops today is within that day's allowance after this many midnights.
pub spec fn is_within_after(account: Account, grid: Grid, today: Day, days: Int) -> Bool {
  left_after(account.usage, grid.policy.fade, days)
    <= grid.allowance_on(account.share, today + days)
}

// How many midnights it would take for the throttle to lift, if the group stopped today.
pub fn days_to_recover(account: Account, grid: Grid, today: Day) -> Int {
  proved require account.allowance == grid.allowance_on(account.share, today)

  claim result >= 0 and is_within_after(account, grid, today, result)
  claim every days in 0..result { not is_within_after(account, grid, today, days) }

  claim terminates

  var left = account.usage, allowance = account.allowance, days = 0
  while left > allowance {
    decreases left

    days += 1
    left = fading.overnight(left, grid.policy.fade)
    allowance = grid.next_allowance(allowance, account.share, today + days)
  }

  days
}

// A group that has recovered isn't throttled again while it stays stopped, however the grid
// shrinks.
pub proof fn a_recovery_lasts(account: Account, grid: Grid, today: Day, days: Int) {
  require days >= 0, is_within_after(account, grid, today, days)

  claim is_within_after(account, grid, today, days + 1)
}

// `daily` is all of the group's charges, day by day, and ends with today's.
pub proof fn keeping_to_a_share_is_never_throttled(
  account: Account,
  daily: [Amount],
  grid: Grid,
  today: Int,
) {
  require account.usage == faded_sum(daily, grid.policy.fade)
  require account.allowance == grid.allowance_on(account.share, today)
  require keeps_to(daily, grid, account.share, today)

  claim cap(account) is none

  faded_sum_is_bounded(daily, grid, account.share, today)
}

// A day of the whole grid is its capacity * 86,400, and both sides are in hundredths.
pub spec fn keeps_to(daily: [Amount], grid: Grid, share: Share, today: Int) -> Bool {
  every at, charged in daily {
    charged * 10_000 <= grid.capacity_on(today - (daily.size - 1 - at)) * 86_400 * share.units
  }
}

proof fn faded_sum_is_bounded(daily: [Amount], grid: Grid, share: Share, today: Int) {
  require keeps_to(daily, grid, share, today)

  claim faded_sum(daily, grid.policy.fade) <= grid.allowance_on(share, today)

  if not daily.is_empty() {
    faded_sum_is_bounded(daily[..daily.size - 1], grid, share, today - 1)
  }
}
