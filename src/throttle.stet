// Holding back a group whose faded usage is over its allowance.
import ./fading { Fade, faded_sum, left_after }
import ./policy { Policy }
import ./ranking { Account }
import ./units { Amount, Share }

// The most of the grid that schedulers should let the group occupy, or none if it isn't throttled.
// At twice its allowance, a group gets half of its share.
pub fn cap(account: Account) -> Share? {
  claim (result is none) == (account.usage <= account.allowance)

  // A throttle gives no more than the share, and never shuts out a group that has one.
  claim if result is some(percent) {
    percent <= account.share and (percent > 0 or account.share == 0)
  }

  // It's share * allowance / usage, rounded up.
  claim if result is some(percent) {
    (percent.units - 1) * account.usage
      < account.share.units * account.allowance
      <= percent.units * account.usage
  }

  if account.usage <= account.allowance { return none }
  withheld = i128(account.share.units) * (account.usage - account.allowance) / account.usage
  Share.units(account.share.units - Int(withheld))
}

// How many midnights it would take for the throttle to lift, if the group stopped now.
pub fn days_to_recover(account: Account, policy: Policy) -> Int {
  claim left_after(account.usage, policy.fade, result) <= account.allowance
  claim every days in 0..result {
    left_after(account.usage, policy.fade, days) > account.allowance
  }

  fading.days_to_fade(account.usage, account.allowance, policy.fade)
}

// `daily` is all of the group's charges, day by day.
pub proof fn keeping_to_a_share_is_never_throttled(
  account: Account,
  daily: [Amount],
  policy: Policy,
) {
  require account.usage == faded_sum(daily, policy.fade)
  require account.allowance == policy.allowance(account.share)

  // A day of the whole grid is capacity * 86,400 units, and both sides are in hundredths.
  require every charged in daily {
    charged * 10_000 <= policy.capacity * 86_400 * 100 * account.share.units
  }

  claim cap(account) is none

  faded_sum_is_bounded(daily, policy.fade, policy.daily_share(account.share))
}

proof fn faded_sum_is_bounded(daily: [Amount], fade: Fade, most: Int) {
  require most >= 0, every charged in daily { charged <= most }

  claim faded_sum(daily, fade) <= most * 10_000 / fade.units

  if not daily.is_empty() { faded_sum_is_bounded(daily[..daily.size - 1], fade, most) }
}
