// Holding back a group whose faded usage is over its allowance.
import ./fading { left_after }
import ./grid { Grid }
import ./ranking { Account }
import ./units { Day, Share }

// The most of the grid that schedulers should let the group occupy, or none if it isn't throttled.
// At twice its allowance, a group gets half of its share.
pub fn cap(account: Account) -> Share? {
  claim (result is none) == (account.usage <= account.allowance)

  // A throttle gives no more than the share, and never shuts out a group that has one.
  claim if result is some(percent) {
    percent <= account.share and (percent > 0 or account.share == 0)
  }

  // It's share * allowance / usage, rounded up.
  claim if result is some(percent) {
    (percent.units - 1) * account.usage
      < account.share.units * account.allowance
      <= percent.units * account.usage
  }

  if account.usage <= account.allowance { return none }
  withheld = i128(account.share.units) * (account.usage - account.allowance) / account.usage
  Share.units(account.share.units - Int(withheld))
}

// Whether a group that stops today is within that day's allowance after this many midnights.
pub spec fn is_within_after(account: Account, grid: Grid, today: Day, days: Int) -> Bool {
  left_after(account.usage, grid.policy.fade, days)
    <= grid.allowance_on(account.share, today + days)
}

// How many midnights it would take for the throttle to lift, if the group stopped today.
pub fn days_to_recover(account: Account, grid: Grid, today: Day) -> Int {
  proved require account.allowance == grid.allowance_on(account.share, today)

  claim result >= 0 and is_within_after(account, grid, today, result)
  claim every days in 0..result { not is_within_after(account, grid, today, days) }

  claim terminates

  var left = account.usage, allowance = account.allowance, days = 0
  while left > allowance {
    decreases left

    days += 1
    left = fading.overnight(left, grid.policy.fade)
    allowance = grid.next_allowance(allowance, account.share, today + days)
  }

  days
}

// A group that has recovered isn't throttled again while it stays stopped, however the grid
// shrinks.
pub proof fn a_recovery_lasts(account: Account, grid: Grid, today: Day, days: Int) {
  require days >= 0, is_within_after(account, grid, today, days)

  claim is_within_after(account, grid, today, days + 1)
}
