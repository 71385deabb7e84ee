# Fading Grid Usage

This HTTP service keeps the use of a shared physics computing grid fair. Sites report the jobs that
they've finished, and the service charges each one to the group that ran it. Schedulers then ask
which groups should go first and which should be held back, and a group's leader can see when it
would recover if it stopped now.

- A **share** is the percentage of the grid that a group is promised.
- A **rating** is the speed of one of a site's cores, from a given date. A job is charged its cores
  × its seconds × that speed, so that work at unequal sites can be added up.
- **Faded usage** is the sum of a group's charges, of which a fixed fraction is forgotten at each
  midnight, so that one busy week isn't held against it forever.
- The **allowance** is the faded usage that a group would have by using just its share every day.
- A **throttle** is the percentage of the grid that schedulers should hold a group to while it's
  over its allowance.
- The **capacity** is the whole grid's speed. It's a setting until an admin gives a site a
  **count** of the cores that it offers, and from then on it follows the counts.

## Running it

These commands need curl 7.82 or later and GNU `date`. Build the server, start it, and wait until
it's up:

    stet build
    TOKEN=$(head -c 24 /dev/urandom | base64)
    ADMIN_TOKENS=root:$TOKEN CAPACITY=1000 tmp/main &
    curl -s -o /dev/null --retry 30 --retry-delay 1 --retry-connrefused 127.0.0.1:8080/healthz

Promise atlas 40% of the grid, rate the site cern, report a job that ran all of yesterday, and see
where atlas stands:

    api() { to=$1; shift; curl -s -H "Authorization: Bearer $TOKEN" 127.0.0.1:8080$to "$@"; echo; }
    yesterday=$(date -u -d yesterday +%F)
    api /groups/atlas -X PUT --json '{"share": 40}'
    api /sites/cern/ratings/$yesterday -X PUT --json '{"speed": 12.5}'
    api /sites/cern/jobs -H 'idempotency-key: report-1' --json '{"jobs": [{"id": "j1",
      "group": "atlas", "cores": 512, "memory_mb": 64000,
      "started_at": "'$yesterday'T00:00:00Z", "seconds": 86400}]}'
    api /groups/atlas

The last reply is this, but with your own dates:

    {"date":"2027-01-07","daily_fade":10.00,"group":"atlas","share":40.00,
     "faded_usage":"497664000.00","allowance":"345600000.00","priority":409837,
     "throttle":27.78,"days_to_recover":4,"recovers_on":"2027-01-11"}

The job was charged 552,960,000, and a tenth of that has faded overnight. Atlas is still over its
allowance, so it should be held to 27.78% of the grid, and it would recover in four days if it
stopped now. Schedulers get every group's rank and throttle from `/rankings`.

| Setting | Meaning |
|-|-|
| `ADMIN_TOKENS` | The admins, as `name:token` pairs with commas between. It's required |
| `CAPACITY` | The grid's capacity, as cores × speed, on the days before the earliest count. It's required |
| `DAILY_FADE` | The percentage of usage that's forgotten at each midnight, 10 by default. It isn't stored, so set it at every start |
| `STET_MEMORY` | The memory limit, such as `512M`, which is the container's or the machine's by default. See Memory |
| `HOST`, `PORT`, `DATA` | Where it listens and keeps its data: 127.0.0.1, 8080 and `data` by default |

To let the capacity follow the sites, give each a count. **Date the first counts ahead, and check
the sum before that day comes.** From the earliest count on, `CAPACITY` no longer applies, and a
site with no count yet adds nothing. So see that `uncounted` is empty:

    soon=$(date -u -d '+7 days' +%F)
    api /sites/cern/cores/$soon -X PUT --json '{"cores": 80}'
    api /capacity/$soon

## Routes

Every caller sends a bearer token. An admin may use any route, and issues the others' keys.

| Route | Who | What it does |
|-|-|-|
| `PUT /groups/:group` | admin | Creates a group or changes its `share` |
| `PUT /sites/:site/ratings/:date` | admin | Adds or corrects the `speed` from that date. The first creates the site |
| `DELETE /sites/:site/ratings/:date` | admin | Removes a misdated rating |
| `PUT /sites/:site/cores/:date` | admin | Adds or corrects the count of `cores` from that date, past or future, until the next count. A downtime is 0 |
| `DELETE /sites/:site/cores/:date` | admin | Removes a count, even the first |
| `POST /sites/:site/keys`, `/groups/:group/keys`, `/schedulers/:name/keys` | admin | Issues a key to a site, a group's leader or a scheduler. Its `token` is shown once |
| `GET /keys`, `DELETE /keys/:id` | admin | Lists or revokes keys |
| `POST /sites/:site/jobs` | that site | Reports up to 1,000 finished jobs, all or none |
| `GET /sites/:site/jobs` | that site | Lists its `jobs` without their charges, 100 at a time, in the byte order of their names. Unless `next` is null, ask again with `?after=` and that name, percent-encoded |
| `GET /sites/:site/jobs/:id` | that site | Shows a job, or a rerun such as `j1~2`, with its charge for each day |
| `DELETE /sites/:site/jobs/:id` | that site | Withdraws a wrong report of one run |
| `GET /sites/:site/delivery/:month` | that site | Shows what it `offered` (cores × speed × 86,400) and `charged` to all groups, in total and for each of the `days` up to today on which either is above 0 |
| `GET /rankings` | any key | Lists every group's faded usage, `rank`, `priority` and `throttle`, best first, with today's `capacity` and the `daily_fade` |
| `GET /capacity/:date` | any key | Shows that day's `capacity`, and the `uncounted` sites, which have a rating but no count yet |
| `GET /groups/:group` | its leader | Shows its standing, as in the example |
| `GET /groups/:group/charges/:month` | its leader | Shows its statement for a month such as 2027-01, by site and day |
| `GET /sites`, `GET /sites/:site` | any key | Lists the sites, or one's `ratings` and counts of `cores` |
| `GET /healthz` | anyone | Says whether the server is up |

An error names the job at fault, if there is one, as in
`{"error": "no_rating", "message": "…", "field": "jobs[3]"}`. A bad name or date in a path gets 400
`bad_request` and the reason where it would create something, and 404 where it's only looked up.
NOTES.md has the limits on each value, and the reasons for refusing a job.

### Reruns

If your batch system requeues a job, report each run under the job's own id, which has at most 200
characters and never a `~`. A job is a rerun if its id is taken at your site, and it neither
overlaps a stored run of that id nor starts when one does. It may start just as another ends, be
the earlier run, come in the same report, and have another group, cores or memory. It's checked and
charged as any new job is.

A rerun's name is its id with the lowest free number from `~2` to `~100` added. Use that name to
read or withdraw it. The receipt counts it in `recorded`, and names it in the report's order:

    {"recorded": 3, "repeated": 0, "reruns": ["j1~2", "j1~3"]}

- A run that's sent again counts in `repeated`, and isn't charged or named again. If you lost the
  receipt, find its name in the site's list, with `?after=j1~`.
- A different job that overlaps a run of its id, or starts when one does, gets 409 `id_reused`. So
  does one whose id already has 100 runs. To correct a run, withdraw it first.
- Withdrawing a run leaves the others under their names. The next new run may get the name that it
  freed, even the plain id, so retry a withdrawal only under its key.

### Retries

**Send an `idempotency-key` header with every report and withdrawal.** Make up a new one for each
request, and send the same one, with the same token, in each retry. A retry within a day gets the
first reply and changes nothing, even after a restart. So both of these print 204:

    key=$(head -c 18 /dev/urandom | base64)
    api /sites/cern/jobs/j1 -X DELETE -H "idempotency-key: $key" -w '%{http_code}'
    api /sites/cern/jobs/j1 -X DELETE -H "idempotency-key: $key" -w '%{http_code}'

- Without the header, or after a day, a late retry can undo a correction. A job that you've since
  withdrawn is charged again, and a withdrawal removes whichever run has the name by then.
- To report a withdrawn job again, use a new key. The old one gets the old receipt, and nothing is
  stored.
- A different request under a used key gets 409 `key_reused`.
- A request that was refused doesn't use up its key, and its retry is judged afresh.

## The arithmetic

The common unit is one second of a core whose speed is 1. Amounts have two decimal places, and are
sent as strings so that no JSON reader rounds them. Days are in UTC.

- **Billed cores** are a job's cores, or its memory ÷ 2,048 MB rounded up, whichever is more.
  They're fixed when the job is accepted, whenever it ran.
- **A day's charge** is billed cores × the seconds run that day × the site's speed that day. It's
  never rounded.
- **Faded usage** is yesterday's less `DAILY_FADE`, rounded down, plus today's charges.
- **A day's capacity** is `CAPACITY` before the earliest count at any site. From that day on, it's
  the sum over the sites of that day's cores × that day's speed, but at least 1. So a corrected
  rating or count can move every group's allowance, rank and throttle.
- **The allowance** before the earliest count is share × `CAPACITY` × 86,400 ÷ `DAILY_FADE`, with
  both percentages as fractions. From that day on, it's yesterday's less `DAILY_FADE`, rounded down,
  plus share × that day's capacity × 86,400, rounded down. Today counts in full.
- **Priority** is 1,000,000 × allowance ÷ (allowance + faded usage), rounded up, or 0 with no share.
- **Rank** goes by priority, and then by less faded usage. Groups that still tie share a rank.
- **The throttle** is null within the allowance. Over it, it's share × allowance ÷ faded usage,
  rounded up.
- **`days_to_recover`** is the fewest midnights after which a group that stops now is within that
  day's allowance. It takes in the counts and ratings that are dated ahead.

## Limits

The shares add up to at most 100%, and there are at most 1,000 groups and 1,000 sites. Jobs are kept
on disk for good. With millions stored, it saved 50,000 to 110,000 more in a second.

A ranking reads all of the history, and may take up to 30 s. It took 0.1 s with ten years of 200
sites that each serve ten groups. With 1,000 groups and 1,000 sites, 120 ratings at each site made
it 2 s, and 120 counts at each, going back to 1970, added 1 s. **On a large grid, many rankings at
once can get 504,** or 503 if the memory is full, so schedulers should spread their calls out. Where
one took 0.75 s, twenty at once were all answered, but only half of 200 were.

### Memory

The history of usage is kept in memory, and those ten years of 200 sites needed 45 MB. The memory
counts as full once 62% of `STET_MEMORY` is in use. A report with a new job then gets 507, and a
long statement may get 503. Rankings, standings, capacities and lists of jobs go on. So do
withdrawals, an admin's additions until about 75% is in use, and repeats until 80%. That holds
within these limits:

- **Give it at least 128M.** A read can count on 1/128 of the limit, and that's enough for 1,000
  groups and 1,000 sites whose counts and ratings fall on up to 5,000 different dates in all.
- **Add 16M for each 1,000 dates beyond those.** So counts on every day since 1970 need 384M. With
  over two million dates, no limit may be enough, since no request gets more than 256M.
- **Raise the limit once reports get 507.** An admin's changes use up what's kept for reads, though
  slowly: 120 counts at each of 1,000 sites take about 4M.
- **Don't start it on data that's already past 62%,** as after lowering the limit. Reads work at
  first, but resent reports soon get 507, and reading or listing many jobs can bring 503 for lists
  and rankings.

Dozens of the largest reports at once can also run a small server out of memory for a moment. Some
then get 500 or 503, and are safe to send again, and a read that comes just then may get 503.

## Upgrading

The server opens the data of every earlier release, and changes no charge. **Take a backup first,**
since the release that you came from may not open the data afterward. Then go by what that release
was like:

- **If it billed a core for each 2,000 MB,** its jobs keep their billed cores. Sending one again is
  still a repeat, a corrected rating reprices it at those cores, and withdrawing it takes back just
  what it added. If it's sent again after that, it gets today's rule.
- **If it had no counts of cores,** no standing changes until you add one.
- **If it refused reruns,** a site may have reported one under an id that it made up. The site has
  to withdraw that before sending it under its real id, or both are charged.
- **If it had no `GET /sites/:site/jobs`,** it let the history fill 75% of the memory. If its data
  was past 62%, raise `STET_MEMORY` by a quarter. A retry still gets the receipt that it kept.

## What's proved, and what's only tested

`stet prove` checks the proofs, and `stet test --scripts` runs the tests.

**These are proved of every route,** including any that's added later:

- Each group's usage at each site on each day is just what the stored jobs ran there. Every stored
  job's group exists, and every day with usage or a count has a rating.
- A write that changes one site's ratings, or its counts, changes no other stored data.
- Only an admin changes shares, ratings, counts and keys. Only a site's own key or an admin changes
  its jobs and usage.
- A job is saved with the billed cores that today's rule gives, and keeps them while it's stored.

**These are proved of the functions that the routes call:**

- Charges, faded usage, capacities, allowances, priorities, ranks and throttles are what the
  formulas above give. A job's pieces for each day sum exactly to its total. A job from the 2,000 MB
  release is billed by that release's rule.
- A well-formed job is refused just for the reasons in NOTES.md. Accepting a run adds exactly its
  pieces, withdrawing it takes exactly those back, and neither changes another run. Resending a
  stored run changes nothing. A new run gets the first free name, and overlaps no run of its id.
- A page of a site's list has only its own runs, in order, and skips none. Statements and deliveries
  have just the charges that are due, with exact totals, and agree with each other.
- Adding, correcting or removing a rating reprices just the days that it covers, at just that site.
  A count changes no charge and no faded usage, and gets no job refused.
- Of two groups with equal shares, the one with less faded usage ranks higher. A group never ranks
  below one that has a smaller share and at least as much faded usage.
- A group whose charges were within its present share of each day's capacity isn't throttled. A
  throttle is never above the share, and is never 0 for a group that has one.
- A group that stops is within its allowance after `days_to_recover` days, and not before, and stays
  within it. That's if its past charges, its share, the settings, the counts and the ratings stay as
  they are, so a job that's reported later can put the day off.

The proofs take the store's own code on trust, and don't rule out an overflow, or running out of
time or memory. They assume that data which was saved before an upgrade meets the first rule about
routes, and nothing rereads it to check.

**These are checked on every write:** the limits on shares, groups and sites, and that a withdrawn
job leaves no empty history in memory.

**The rest is only tested.** That includes:

- That a route hands those functions the right jobs, groups, date and settings, and prints their
  answers and receipts rightly. The routes are compared with a plain model on generated histories.
- Who is calling, and who may read what. No reply tells others what a site's jobs were, or tells
  another group or a scheduler where a group ran. But every key sees all faded usage, and someone
  who watches that may infer something.
- That a report is saved whole or not at all, that a refused request or a retry under the same key
  changes nothing, and that writes survive crashes, disk faults and races.
- That bad names, dates and ids are refused, that changing one count keeps a site's others, and that
  data from before an upgrade is read back as it was saved.
- That it works at its limits, and that reads go on with the memory full. The scripts in test/ try
  those on the built server.
