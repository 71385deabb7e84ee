# Notes

## Rules that must always hold

1. Of two groups with equal shares, the one with less faded usage never ranks lower.
2. A long job is spread over the days it ran, and those pieces sum exactly to its total.
3. Correcting a site's rating changes only that site's charges.
4. Each run that was accepted is charged once, to the group that it names, and just what it would be
   under an id of its own. That holds however often it's sent and whatever crashes, and accepting or
   withdrawing one run changes no other.
5. A job with at most 2,048 MB for each of its cores is billed, when it's accepted, for just its
   cores. A stored job's billed cores never change, and withdrawing it takes back exactly what it
   added, whichever rule it came in under.
6. Each group's usage at each site on each day is just what the stored jobs ran there that day, and
   every day with usage has a rating. The site's delivery shows exactly the charges for that day
   that the groups' statements do.
7. The promised shares never add up to more than the whole grid.
8. A group whose charges were, each day, within its present share of that day's capacity is never
   throttled, however the grid grew or shrank.
9. A group that stops now recovers on the day that it was told, no sooner and no later, if its past
   charges, its share, the settings, the counts and the ratings stay as they are.
10. A count of cores changes no charge and no faded usage, and never causes a job to be refused.
11. A request that's refused changes nothing, and isn't remembered under its `idempotency-key`. A
    report or withdrawal that was accepted, and is sent again within a day with its caller's key,
    gets its first reply and changes nothing.
12. A full memory doesn't stop rankings, standings or capacities, within the limit that README.md
    gives.
13. Following `next` shows each of a site's stored runs exactly once, and none of another site's,
    and only to that site or an admin.

## Other rules

### Names and paths

- A group's, a site's or a scheduler's name is 1 to 64 of a-z, 0-9, `-` and `_`. A job's id is made
  of letters, digits and `-_.:#@`, isn't empty, doesn't begin with a dot, and is its site's own.
- A run's name has one spelling, so j1~1 and j1~02 get 404.
- A bad name or date in a path is refused after the caller is checked, and before the body is. If a
  rating's site and date are both bad, the site is named. A path that can't be read at all, as with
  `%2F` or `..`, gets the router's own 400.

### Groups and standings

- No group or site is ever removed. To retire a group, give it a share of 0: it then ranks last, and
  any usage throttles it to 0.
- A share is 0 to 100, with at most two decimal places.
- A new share or `DAILY_FADE` applies at once, to all of history. So does a new `CAPACITY`, to all
  of the days before the earliest count.
- A group's throttle and recovery date depend on nobody else's work, so a group that's alone on an
  idle grid can be throttled.
- A priority has six digits, so an excess of under 0.001% needn't show. A small group that's just
  over its allowance can then rank above a large one that's at its own.
- A job that's reported late has already faded from the days that it ran. One that's still running
  isn't known yet, so a recovery date leaves it out.
- If the clock is set back, usage on days that are then ahead isn't counted until they come again.

### Sites

- Sites are trusted, and have no quota. Any caller may use any number of `idempotency-key`s.
- A speed is 0.01 to 10,000, with at most two decimal places. A rating may be dated in the future.
  A site's first rating can't be removed until there's an earlier one.
- A count is 0 to 1,000,000 cores, and is dated in 1970 or later. Its `PUT` gets 404 for an unknown
  or badly named site, then 400 for its date, then 400 for its body, and then 422 `no_rating` if
  it's dated before the site's first rating.
- A count of 0 is a count: its site is no longer `uncounted`, and if it's the earliest, it ends the
  days of `CAPACITY`.
- A delivery's totals are those of the days that it lists, so they leave out days that are ahead. A
  key that isn't the site's gets 403 for it, even if there's no such site.

### Jobs

- A job has at most 1,000,000 cores, 2,000,000,000 MB and 366 days, and starts in 1970 or later.
  `memory_mb` is for the whole job. A fraction of a second in `started_at` is dropped, so times are
  compared in whole seconds.
- An id is taken while any run of it is stored, and a job is compared with all of those. Say that j1
  is withdrawn and j1~2 is left. Sending j1~2's job again is a repeat, and a different job that
  overlaps it gets 409. One that overlaps no run is stored as j1, and isn't listed in `reruns`.
- A report gets 409 `id_reused` if a job overlaps a different run of its id or starts when one does,
  or if the id has no name left. It gets 422 for an `unknown_group`, for a job that ends after the
  server's clock (`not_finished`), for one that starts before the site's first rating (`no_rating`),
  and if one group's day at the site would pass 2^56 core-seconds (`too_much_usage`). The first of
  these that applies is the one given, and none applies to an exact repeat of a stored run.
- With the memory full, a report that has a new job gets 507 only if none of those applies. Past 80%
  of the limit, any report gets 507, once its caller and its site have been checked.
- A list's `after` may be any text, and an empty one asks for the first page. Each page shows the
  runs that are stored when it's read, so one that's added behind `after` isn't seen.
