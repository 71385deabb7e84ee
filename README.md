# Fading Grid Usage

An HTTP service that meters physics groups' computing across unequal sites, lets old usage fade, and
turns the result into priorities and throttles.

## Running it

    stet build
    export TOKEN=$(head -c 24 /dev/urandom | base64)
    ADMIN_TOKENS=root:$TOKEN CAPACITY=1000 tmp/main &

| Setting | Meaning |
|-|-|
| `ADMIN_TOKENS` | The admins, as `name:token` pairs with commas between. Required |
| `CAPACITY` | The whole grid's speed: the sum over its sites of cores × rating. Required |
| `DAILY_FADE` | The percentage of usage that's forgotten at each midnight. 10 by default |
| `HOST`, `PORT`, `DATA` | Where it listens and keeps its data: 127.0.0.1, 8080 and `data` by default |

Promise a share, rate a site, report a job, and see where the group stands:

    api() { path=$1; shift; curl -s -H "Authorization: Bearer $TOKEN" "127.0.0.1:8080$path" "$@"; echo; }
    api /groups/atlas -X PUT --json '{"share": 40}'
    api /sites/cern/ratings/2027-01-01 -X PUT --json '{"speed": 12.5}'
    api /sites/cern/jobs --json '{"jobs": [{"id": "j1", "group": "atlas", "cores": 512,
      "memory_mb": 64000, "started_at": "2027-01-03T18:00:00Z", "seconds": 129600}]}'
    api /sites/cern/jobs/j1
    api /rankings
    api /groups/atlas

## Routes

Every caller sends a bearer token. An admin may use any route, and issues the others' keys.

| Route | Who | What it does |
|-|-|-|
| `PUT /groups/:group` | admin | Creates a group or changes its `share`, a percentage |
| `PUT /sites/:site/ratings/:date` | admin | Adds or corrects the `speed` from that date. The first creates the site |
| `DELETE /sites/:site/ratings/:date` | admin | Removes a misdated rating |
| `POST /sites/:site/keys`, `/groups/:group/keys`, `/schedulers/:name/keys` | admin | Issues a key to a site, a group's leader or a scheduler. Its `token` is shown once |
| `GET /keys`, `DELETE /keys/:id` | admin | Lists or revokes keys |
| `POST /sites/:site/jobs` | that site | Reports up to 1,000 finished jobs, all or none. It's safe to send again |
| `GET /sites/:site/jobs/:id` | that site | A job, with its charge for each day |
| `DELETE /sites/:site/jobs/:id` | that site | Withdraws a wrong report |
| `GET /rankings` | any key | Each group's `rank`, `priority` and `throttle`, best first |
| `GET /groups/:group` | its leader | Its standing, with `days_to_recover` and `recovers_on` if it stopped now |
| `GET /groups/:group/charges/:month` | its leader | Its charges in a month such as 2027-01, by site and day |
| `GET /sites`, `GET /sites/:site` | any key | The sites, and one's ratings |
| `GET /healthz` | anyone | Whether the server is up |

An error has a code and a message, and names the job at fault if there is one:
`{"error": "no_rating", "message": "…", "field": "jobs[3]"}`.

## The arithmetic

The common unit is one second of a core whose speed is 1. Amounts have two decimal places, and are
sent as strings so that no JSON reader rounds them. Days are in UTC.

- **Billed cores** are a job's cores, or its memory ÷ 2,000 MB rounded up, whichever is more.
- **A day's charge** is billed cores × the seconds run that day × the site's speed that day. It's
  never rounded.
- **Faded usage** is yesterday's less `DAILY_FADE`, rounded down, plus today's charges.
- **The allowance** is the faded usage that a group would settle at by using just its share:
  share × `CAPACITY` × 86,400 ÷ `DAILY_FADE`, with both percentages as fractions.
- **Priority** is 1,000,000 × allowance ÷ (allowance + faded usage), rounded up, or 0 with no share.
- **Rank** goes by priority, and then by less faded usage. Groups that still tie share a rank.
- **The throttle** is null within the allowance. Over it, it's the percentage of the grid that
  schedulers should hold the group to: share × allowance ÷ faded usage, rounded up.

## What's proved

- Given the groups' shares and faded usage, of two with equal shares the one with less usage ranks
  higher, and its priority is no lower. The ranking lists every group, best first.
- A job's piece for each day is just the time that it ran that day. The pieces sum exactly to its
  core-seconds, each is charged at its own day's rating, and those charges sum exactly to its total.
- Adding, correcting or removing a site's rating changes no other site's charges, and no job or
  recorded usage. Adding or correcting one reprices only the days that it covers.
- Accepting a job adds exactly its pieces to its own group and site. Accepting it again changes
  nothing, and withdrawing it takes exactly those pieces back.
- Given a group's daily charges, if it kept within its share every day, it isn't throttled. A
  throttle is never above the share, and is never 0 for a group that has one.
- Given those charges, a group that stops is within its allowance after `days_to_recover` days, and
  not before. Any usage fades to nothing in the end.

The proofs take the store's own code on trust, and cover the calls that return.

## What's checked on every write

The shares add up to at most 100%. The ledger's total moves by just as much as the jobs' does. Only
an admin changes shares, ratings and keys, and only a site or an admin changes that site's usage. A
day that has a rating never loses it.

## What's only tested

Gathering a group's daily charges from all its sites, the exact values of priorities and throttles,
and the replies are compared with a plain model on generated histories. Tests also cover which
reports are refused, who may read what, and that an accepted report survives crashes, disk faults
and races. A script runs the built server with 1,000 groups, 1,000 sites and the largest report.

## Size

No charge is stored, so a correction is one small write, and a ranking reads all of the history.
With ten years of 200 sites that each serve ten groups, a ranking took 0.1 s and the server 45 MB.
Reports of 1,000 jobs were saved at about 70,000 jobs a second. Jobs are kept on disk for good.
