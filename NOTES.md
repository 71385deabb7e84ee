# Notes

## Open questions

SPEC.md is a brief, so these were decided here. README.md has the formulas.

- **What is a share a percentage of?** Of a capacity that the operator sets, and not of what the
  others happened to use. So a group's throttle and recovery date depend on nobody else's work, and
  a group that's alone on an idle grid can be throttled. A scheduler with idle cores may ignore that.
- **How does memory count?** A job is billed for its cores, or for one core per 2,000 MB begun,
  whichever is more. So one core with 2,001 MB is billed as two.
- **Which rating does a long job get?** Each day's piece gets that day's rating. Days are in UTC.
- **Who corrects a rating?** Only an admin, since a site could otherwise set any group's charges.

## Rules that must always hold

1. Of two groups with equal shares, the one with less faded usage never ranks lower.
2. A long job is spread over the days it ran, and those pieces sum exactly to its total.
3. Correcting a site's rating changes only that site's charges.
4. A job that was accepted is charged once, however often it's sent and whatever crashes.
5. A group that keeps within its share every day is never throttled.
6. A group that stops now recovers on the day that it was told, no sooner and no later.
7. The promised shares never add up to more than the whole grid.

## Other rules
