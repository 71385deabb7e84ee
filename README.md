# Fading Grid Usage

An HTTP service that meters physics groups' computing across unequal sites, lets old usage fade, and
turns the result into priorities and throttles.

## Running it

    stet build
    export TOKEN=$(head -c 24 /dev/urandom | base64)
    ADMIN_TOKENS=root:$TOKEN CAPACITY=1000 tmp/main &

| Setting | Meaning |
|-|-|
| `ADMIN_TOKENS` | The admins, as `name:token` pairs with commas between. Required |
| `CAPACITY` | The whole grid's speed, as cores × rating, on the days before the earliest count of cores. Required |
| `DAILY_FADE` | The percentage of usage that's forgotten at each midnight. 10 by default. It isn't stored, so set it at every start |
| `STET_MEMORY` | The memory limit, such as `512M`. See Memory, below. The container's or the machine's by default |
| `HOST`, `PORT`, `DATA` | Where it listens and keeps its data: 127.0.0.1, 8080 and `data` by default |

Promise a share, rate a site, report a job, and see where the group stands:

    api() { path=$1; shift; curl -s -H "Authorization: Bearer $TOKEN" "127.0.0.1:8080$path" "$@"; echo; }
    api /groups/atlas -X PUT --json '{"share": 40}'
    api /sites/cern/ratings/2027-01-01 -X PUT --json '{"speed": 12.5}'
    api /sites/cern/jobs --json '{"jobs": [{"id": "j1", "group": "atlas", "cores": 512,
      "memory_mb": 64000, "started_at": "2027-01-03T18:00:00Z", "seconds": 129600}]}'
    api /sites/cern/jobs/j1
    api /rankings
    api /groups/atlas

To let the capacity follow the sites, give each a count of its cores. **Date the first counts ahead,
and check the sum before that day comes.** From the earliest count on, `CAPACITY` no longer applies,
and a site with no count yet adds nothing. So see that `uncounted` is empty:

    soon=$(date -u -d '+7 days' +%F)
    api /sites/cern/cores/$soon -X PUT --json '{"cores": 80}'
    api /capacity/$soon

The server opens data from earlier releases, including the one that billed a core for each 2,000 MB,
and changes no charge. Until there's a count, it changes no standing either. An earlier release
can't open the data afterward, so take a backup first if you may want to go back.

## Routes

Every caller sends a bearer token. An admin may use any route, and issues the others' keys.

| Route | Who | What it does |
|-|-|-|
| `PUT /groups/:group` | admin | Creates a group or changes its `share`, a percentage |
| `PUT /sites/:site/ratings/:date` | admin | Adds or corrects the `speed` from that date. The first creates the site |
| `DELETE /sites/:site/ratings/:date` | admin | Removes a misdated rating |
| `PUT /sites/:site/cores/:date` | admin | Adds or corrects the count of `cores` that the site offers from that date, past or future, until its next count. A downtime is 0 |
| `DELETE /sites/:site/cores/:date` | admin | Removes a count, even the first |
| `POST /sites/:site/keys`, `/groups/:group/keys`, `/schedulers/:name/keys` | admin | Issues a key to a site, a group's leader or a scheduler. Its `token` is shown once |
| `GET /keys`, `DELETE /keys/:id` | admin | Lists or revokes keys |
| `POST /sites/:site/jobs` | that site | Reports up to 1,000 finished jobs, all or none. It's safe to send again under the same key (see Retries) |
| `GET /sites/:site/jobs` | that site | Lists its stored runs as `jobs`, 100 at a time, in the byte order of their names, each as below but without its charges. Unless `next` is null, ask again with `?after=` and that name, percent-encoded |
| `GET /sites/:site/jobs/:id` | that site | A job, or a rerun such as `j1~2`, with its charge for each day |
| `DELETE /sites/:site/jobs/:id` | that site | Withdraws a wrong report of one run |
| `GET /sites/:site/delivery/:month` | that site | What it `offered` (cores × speed × 86,400) and `charged` to all groups together, in total and for each of the month's `days`, up to today, on which either is above 0 |
| `GET /rankings` | any key | Each group's `rank`, `priority` and `throttle`, best first, with today's `capacity` and the `daily_fade` in use |
| `GET /capacity/:date` | any key | That day's `capacity`, and the sites that are `uncounted`: they have a rating, but no count yet |
| `GET /groups/:group` | its leader | Its standing, with `days_to_recover` and `recovers_on` if it stopped now, and the `daily_fade` in use |
| `GET /groups/:group/charges/:month` | its leader | Its charges in a month such as 2027-01, by site and day |
| `GET /sites`, `GET /sites/:site` | any key | The sites, and one's `ratings` and counts of `cores` |
| `GET /healthz` | anyone | Whether the server is up |

An error has a code and a message, and names the job at fault if there is one:
`{"error": "no_rating", "message": "…", "field": "jobs[3]"}`.

The routes that create a group, a rating or a scheduler's key answer a bad name or date in the path
with 400 `bad_request`, and say what it must be. A count's `PUT` does that for its date, but looks
up its site. The other routes only look things up, and give 404.

## Reruns

If your batch system requeues a job, report each run under the job's own id. A job is a rerun if its
id is taken at your site, and it neither overlaps a stored run of that id nor starts when one does.
It may start just as another ends, be the earlier run, come in the same report, and have another
group, cores or memory. It's checked and charged as any new job is.

A rerun is stored under its id with the lowest free number from `~2` to `~100` added. The receipt
counts it in `recorded`, and `reruns` names the report's new reruns, in the report's order:

    {"recorded": 3, "repeated": 0, "reruns": ["j1~2", "j1~3"]}

- Use that name to `GET` or `DELETE` the run. An id in a report has at most 200 characters, and
  never a `~`.
- A run that's sent again counts in `repeated`, and isn't charged or listed again. So if you lost
  the receipt, find its name in the site's list, with `?after=j1~`.
- A different job that overlaps a run of its id, or starts when one does, gets 409 `id_reused`. So
  does one whose id already has 100 runs. To correct a run, withdraw it first.
- Withdrawing a run leaves the others under their names. The next new run may get the name that it
  freed, even the plain id, so retry a `DELETE` only under its key, as below.
- If you've already reported a rerun under an id that you made up, withdraw that before you send it
  under its real one. Otherwise both are charged.

## Retries

**Send an `idempotency-key` header with every report and withdrawal.** Make up a new one for each
request, such as a UUID, and send the same one with each retry of it. A request that repeats its
caller's key within a day gets its first reply and changes nothing, even after a restart.

    api /sites/cern/jobs/j1 -X DELETE -H "idempotency-key: $(uuidgen)"

- Without the header, or after a day, a late retry can still undo a correction. A report of a job
  that you've since withdrawn is stored and charged again, and a withdrawal removes whichever run
  has the name by then.
- To report a withdrawn job again, use a new key. With the old one you get the old receipt, and
  nothing is stored.
- A different request under a used key gets 409 `key_reused`.
- Keys belong to the token that sent them, so retry with the same token.
- A request that was refused doesn't use up its key, and its retry is judged afresh.

## The arithmetic

The common unit is one second of a core whose speed is 1. Amounts have two decimal places, and are
sent as strings so that no JSON reader rounds them. Days are in UTC.

- **Billed cores** are a job's cores, or its memory ÷ 2,048 MB rounded up, whichever is more.
  They're fixed when the job is accepted, whenever it ran.
- **Earlier jobs,** which were accepted when a core came with 2,000 MB, keep the billed cores that
  they had. Sending one again is still a repeat, a corrected rating reprices it at those cores, and
  withdrawing it takes back just what it added. If it's sent again after that, it gets today's rule.
- **A day's charge** is billed cores × the seconds run that day × the site's speed that day. It's
  never rounded.
- **Faded usage** is yesterday's less `DAILY_FADE`, rounded down, plus today's charges.
- **A day's capacity** is `CAPACITY` before the earliest count at any site. From that day on, it's
  the sum over the sites of that day's cores × that day's speed, but at least 1.
- **The allowance** is the faded usage that a group would have by using just its present share every
  day. Before the earliest count, it's share × `CAPACITY` × 86,400 ÷ `DAILY_FADE`, with both
  percentages as fractions. From that day on, it's yesterday's less `DAILY_FADE`, rounded down, plus
  share × that day's capacity × 86,400, rounded down. Today counts in full.
- **Priority** is 1,000,000 × allowance ÷ (allowance + faded usage), rounded up, or 0 with no share.
- **Rank** goes by priority, and then by less faded usage. Groups that still tie share a rank.
- **The throttle** is null within the allowance. Over it, it's the percentage of the grid that
  schedulers should hold the group to: share × allowance ÷ faded usage, rounded up.
- **`days_to_recover`** is the fewest midnights after which a group that stops now is within that
  day's allowance. It takes in the counts and ratings that are dated ahead.

## What's proved

Of every route, including any that's added later:

- The recorded usage of each group, at each site, on each day, is just what the stored jobs ran
  there that day. So a stored job is counted once, and a withdrawn one isn't counted.
- Every stored job is for a group that exists. All usage and all counts are on days that have a
  rating, and such a day is never left without one.
- A write that changes ratings changes just one site's, and no other stored data. The same goes for
  counts. Either can still move the capacity, and so any group's allowance, rank and throttle.
- Only an admin changes shares, ratings, counts and keys.
- Only a site's own key or an admin changes that site's jobs and usage.
- A job is saved with the billed cores that today's rule gives, so with at most 2,048 MB a core it's
  billed for just its cores. They never change while it's stored.

The rules below are proved of the functions that the routes call. That a route hands them the right
jobs, groups, date and settings, and prints their answers rightly, is only tested.

- **Jobs.** A job's piece for each day is just the time that it ran that day. The pieces sum exactly
  to its core-seconds, each is charged at its own day's rating, and those charges sum exactly to its
  total.
- **Earlier jobs.** A job from the 2,000 MB release is billed by that release's rule. That it's read
  back with the cores, memory, group and times that it was saved with is only tested.
- **Reports.** A well-formed job is accepted unless one of the reasons in NOTES.md applies, and then
  it's refused with that reason. Accepting it adds exactly its pieces to its own group and site, and
  withdrawing it takes exactly those pieces back. Resending it while it's stored changes nothing.
- **Reruns.** A rerun is charged just what it would be under an id of its own. A job is a repeat if
  it's the same as any run of its id that's still stored, and not otherwise. A new run gets the
  first free name, and never overlaps a stored run of its id. Accepting or withdrawing one run
  changes no other stored job.
- **Lists.** A page has at most 100 of the site's own stored runs, in order, and all come after
  `after`. It skips none, and has a `next` just if it's full and more follow.
- **Corrections.** Adding or correcting a rating reprices just the days that it covers. Removing one
  gives those days the rating before it, and is refused only for a site's first or a missing one. No
  other site's charges change, so a group's total for a day moves only by that site's part, and a
  group that never ran there keeps its faded usage.
- **Counts.** A count is saved unless its site has no rating that day. It changes no charge and no
  faded usage, and has no bearing on whether a job is refused. That saving or removing one keeps the
  site's other counts is only tested.
- **Capacity.** Each day's capacity, past or future, is what the formula above gives, and
  `uncounted` has just the sites with a rating but no count yet. With no counts, the allowance is
  the one that `CAPACITY` gives.
- **Deliveries.** A delivery has just the days on which the site offered or charged anything, in
  order, and their exact totals. A day's `charged` is the sum of what the groups' statements have
  for that site and day.
- **Statements and standings.** A month's statement has each of the group's charges in that month
  once, and their exact total. Faded usage is the group's charges, added over all sites and faded as
  above. The allowance, priority, rank and throttle are what the formulas above give.
- **Ranks.** The ranking is in order, best first, and drops no group. Of two groups with equal
  shares, the one with less faded usage ranks higher, and they tie if that's equal too. A group
  never ranks below one that has a smaller share and at least as much faded usage. A group that has
  a share ranks above those with none. If it's within its allowance, it also ranks above every group
  that's 0.001% or more over its own.
- **Throttles.** A group whose charges were within its present share of each day's capacity isn't
  throttled, however the grid grew or shrank. A throttle is never above the share, and is never 0
  for a group that has one.
- **Recovery.** A group that stops is within that day's allowance after `days_to_recover` days, and
  not before, and then stays within it, whatever the others do. That's if its past charges, its
  share, the settings, the counts and the ratings stay as they are, so a job that's reported later
  can put the day off. Any usage fades to nothing in the end.
- **Two panics can't happen:** withdrawing a job whose usage was never recorded, and charging or
  counting cores on a day that has no rating.

The proofs take the store's own code on trust. The first two rules about routes, and the two panics,
are proved for data that began empty and was written by this release. Data from an earlier release
is assumed to meet those two rules, and nothing rereads it to check. Otherwise the proofs cover the
calls that return, so they don't rule out an overflow, or running out of time or memory.

## What's checked on every write

The shares add up to at most 100%. There are at most 1,000 groups and 1,000 sites. No empty page of
the ledger is saved, so a withdrawn job gives its memory back. As a backstop to the proofs, the
ledger's grand total moves by just as much as the jobs' does, a rated day stays so, and the rule
on billed cores and the two on who may change what are checked too.

## What's only tested

The routes' own code is compared with a plain model, on generated histories in which the shares, the
counts, `CAPACITY` and the fade change too. Finding out who is calling, ending a delivery at today,
the order of `uncounted`, refusing a `~` in an id and making a report's receipt are only tested.

Tests also cover who may read what, and that no reply tells others what a site's jobs were, or tells
another group or a scheduler where a group ran. Faded usage is shown to every key, so those tests
keep it the same, and someone who watches it may still infer something. They cover that a report is
saved whole or not at all, and that reports, withdrawals and counts survive crashes, disk faults and
races. Others run the server on data that the 2,000 MB release saved, and try a bad name or date in
every route's path. That a refused request changes nothing is the store's doing, and is only tested.
So is the rule that a retry under the same key gets its first reply and changes nothing.

A script runs the built server with 1,000 groups, 1,000 sites, the largest report, the most reruns
and the largest capacity. That reads go on with the memory full is only tested. Scripts fill it,
with many counts or ratings too, and then restart, resend, list and withdraw, and see that each read
still gives the same answer. Other tests hold a read's work to the memory that it can count on.

## Size

No charge is stored, so a correction is one small write, and a ranking reads all of the history.
With ten years of 200 sites that each serve ten groups, a ranking took 0.1 s and the server 45 MB.
Jobs are kept on disk for good, and each new one is compared with its id's other runs there. With
four million stored, reports of 1,000 jobs were saved at about 110,000 jobs a second if the ids
counted up, and 50,000 if they were random. The largest report, with 99 earlier runs of each of its
1,000 ids, took under 0.2 s. With six million stored, a page of a site's list took about 1 ms.

A ranking also reads every site's ratings once for each group. With 1,000 groups, and 1,000 sites of
120 ratings each, that took 2 s. It may take up to 30 s. **On a large grid, many rankings that are
asked for at once can get 504,** or 503 if the memory is full, so schedulers should spread their
calls out. Where one took 0.75 s, twenty at once were all answered, but only half of 200 were.

No allowance is stored either. A ranking reads every count, and works out each group's allowance day
by day from the earliest. With 1,000 groups, and 1,000 sites of 120 counts each that go back to
1970, that added 1 s. One group's standing or one day's capacity then took 0.03 s.

## Memory

The history of usage is kept in memory. That counts as full once 62% of `STET_MEMORY` is in use, and
the rest is kept for reads and for the cache of jobs. A report with a new job then gets 507 until
you raise the limit, and a long statement may get 503. Rankings, standings, capacities and lists of
jobs go on. So do withdrawals, an admin's additions until about 75% is in use, and repeats until
80%. That holds within these limits:

- **Give it at least 128M.** A read can count on 1/128 of the limit, and that's enough for 1,000
  groups and 1,000 sites whose counts and ratings fall on up to 5,000 different dates in all.
- **Add 16M for each 1,000 dates beyond those.** So counts on every day since 1970 need 384M. With
  over two million dates, no limit may be enough, since no request gets more than 256M.
- **Raise the limit once reports get 507.** An admin's changes use up what's kept for reads, though
  slowly: 120 counts at each of 1,000 sites take about 4M.
- **Don't start it on data that's already past 62%,** as after lowering the limit. An earlier
  release filled the memory to 75%, so if its data was near that, raise the limit by a quarter.
  Reads work at first without that, but resent reports soon get 507, and reading or listing many
  jobs can bring 503 for lists and rankings.

Dozens of the largest reports at once can also run a small server out of memory for a moment. Some
then get 500 or 503, and are safe to send again, and a read that comes just then may get 503.
