# Reviews

## 2027-01-07, a second review, of c9e89bf

The code is the same as in the review below, and I looked where that one didn't. One bug, which
breaks the same promise as that review's, but takes no resending and doesn't clear. I saw no wrong
charge, no lost job, and no caller who could read or change what isn't theirs.

### Bug: with many counts or ratings, a full memory stops rankings until the limit is raised

**Input.** This has the 1,000 sites of 120 counts each that README.md times under "Size".

1. Start with `STET_MEMORY=128M` and `CAPACITY=1000`. Give atlas and cms a share of 10 each, and the
   sites s0 to s999 a speed of 1 from 1970-01-01.
2. Give each site a count of 100 cores on the 1st of each month of 2017 to 2026. Rankings give 200.
3. Fill the memory as test/full.py does. For atlas and then cms, send each site one report of 50
   jobs: 1 core and 0 MB for 365 days, from each January 1st of 1970 to 2019. Stop at the first 507,
   after about 1,385 reports.
4. `GET /rankings`, `GET /groups/atlas` and `GET /capacity/2027-01-07`.

**Right answer.** 200. README.md says that once three quarters of the limit is in use, "reports and
long statements may get 507 or 503, but rankings go on".

**What it did.** All three gave 503, "the service is low on memory right now", in three runs of
three, one of them with 100 groups and other jobs. In the two that I followed, they still did after
135 s with no other callers, and after a restart. So no scheduler gets a ranking or a throttle,
while `/healthz` gives 200. A restart with 1G brought them back. The capacity was already refused
after 1,300 reports, while reports were still being accepted.

| `STET_MEMORY` | Each site has | With the memory full |
|-|-|-|
| 128M | 60 counts | 200 |
| 128M | 120 counts | 503, as above |
| 128M | 120 monthly ratings, and no count | 503 for rankings, the standing, and even an empty month's statement. A restart ended it, until 128 more reports filled the memory again |
| 256M | 120 counts | 200 |
| 256M | 240 counts | 503, as above |
| 512M | 240 counts | 200 |

### For the owner to decide

These follow README.md and NOTES.md, but could hurt a user. The six in the review below still stand.

1. **A wrong job can't be withdrawn unless someone knows its id.** Cern has a count of 100 cores at
   speed 10, and atlas a share of 40. With cern's key, report a job of atlas's with 1,000,000 cores
   for all of 2027-01-05. It's accepted, and atlas is throttled to 0.02%, with 73 days to recover.
   Revoking the key leaves the charge. The statement and the delivery show the site and the day, but
   no route lists jobs, and the log has no ids. So after a stolen key, or a reporter that kept no
   record of its ids, not even an admin can take the job back.
2. **A restart that leaves out `DAILY_FADE` changes the throttles, without warning.** With a fade
   of 1 and `CAPACITY=1000`, atlas has a share of 40, and ran 100 cores at speed 10 for the 37 days
   from 2026-12-01. It isn't throttled. After a restart without the setting, it's held to 18.15%.
   No reply or log line says which fade is in use.

### What I tried

On the built server:

- Repeated and unknown JSON fields, two bodies in one, gzip, the largest report indented by eight
  spaces, escaped ids and rerun names, odd months, odd settings, and another site's or a revoked
  key's use of an `idempotency-key`.
- Reports of 1,000 jobs of 366 days for 1,000 groups, and statements of 31,000 lines, 40 of each at
  once. At 256M, nine of those statements got 503, as README.md allows.
- 100 callers asking for rankings on the grid of item 6 below. Some timed out, as they did there,
  but reports and other reads were all answered within 0.3 s.
- Withdrawing 200,000 jobs from 48 callers at once, which left a total of 0, and reusing their ids.
- With the memory full: ratings, shares, counts, keys, withdrawals, and a ranking of 1,000 groups.
- The jobs' own files in `DATA/store` cut short, removed, linked, or with a bit flipped. The data
  removed, replaced or cut short under a running server, and a limit on the size of its files. It
  refused to start or refused the write, and never charged a job twice. With all of `DATA` gone, a
  restart began empty.

In a scene that I didn't commit: a full disk and then a power failure, a rerun that ends a second
after midnight, and resending and withdrawing it with the clock set back. I didn't fill a real disk.

## 2027-01-07, of fab7859

One small bug. I saw no wrong charge, rank, throttle or recovery date, no lost job, and no caller
who could read or change what isn't theirs.

### Bug: rankings can get 503 when the memory is full

**Input.**

1. Start with `STET_MEMORY=128M` and `CAPACITY=1000`. Give atlas and cms a share of 20 each, and the
   sites s0 to s999 a speed of 1 from 1970-01-01.
2. Fill the memory as test/full.py does. For atlas and then cms, send each site one report of 50
   jobs: 1 core and 0 MB for 365 days, from each January 1st of 1970 to 2019. Stop at the first 507,
   after about 1,420 reports.
3. Kill the server, and start it with the same settings. `GET /rankings` gives 200.
4. Send the same reports again, until one gets 507, after about 900.
5. `GET /rankings`, and `GET /groups/atlas`.

**Right answer.** 200, with the same figures as before step 4, which stored nothing. README.md says
that a report is safe to send again, and that with the memory full "rankings go on".

**What it did.** Both gave 503, "the service is low on memory right now", in eight runs of eight
with small variations. `/healthz` still gave 200. Rankings came back by themselves after 2 s in one
run and 61 s in another, and two runs still had none after 30 s. In the first, one withdrawal
brought the 503 back. A restart ends it. I didn't see it at 64M, 192M, 256M, 512M or 1G, nor without
the restart or the resending, nor with only 1,200 reports stored.

### For the owner to decide

These follow README.md and NOTES.md, but could hurt a user. A and B are the jobs of the ticket on
reruns: two runs of j1 at cern, which are charged 288,000 and 576,000.

1. **A retried withdrawal can remove a good run.** Report A, withdraw j1, and report B, which is
   stored as j1. A retry of that `DELETE` gives 204 and removes B, so atlas's total is 0. If both
   `DELETE`s have the same `idempotency-key` header, B stays, but README.md doesn't mention that.
2. **A late retry of a report can undo a correction, and charge the job twice.** Report A, withdraw
   it, and report it with its start put right by an hour. If the first report is then sent again,
   it's stored as j1~2, and the total is 576,000 for one job. Before reruns, its id was refused.
3. **A rerun that was sent under a made-up id is charged again under its real one.** Report A, and B
   as j1-b. Sending A and B then takes the total from 864,000 to 1,440,000. A site that replays its
   logs after this release would do that to every such rerun.
4. **A report that repeats an `idempotency-key` gets its first receipt.** Report A with a key,
   withdraw it, and send it with that key again. The receipt has `recorded` 1, but the total is 0.
   NOTES.md says that it's charged again, and doesn't mention the header.
5. **One backdated first count can throttle every group that has usage, without warning.** Atlas has
   a share of 40, and ran 30 cores at cern at speed 10 from 2026-12-01. Recording a downtime at
   ral from that day, as the grid's only count, makes the capacity 1. Atlas goes from no throttle to
   1.17%, with 62 days to recover. Removing the count is the way back.
6. **Many schedulers at once can time out.** With 300 groups, and 200 sites that each served 30 of
   them for ten years with monthly ratings and counts, a ranking took 0.75 s. Of 200 that were asked
   for at once, on four cores, 107 got 504 after 30 s. Twenty at once were all answered.

### What I tried

All of it was on the built server.

- 60 random histories of 400 steps, with kills, against a model that I wrote in Python. It compared
  receipts, refusals, statements, deliveries, ranks, throttles and recovery dates, at fades from
  0.01% to 100%. They all ran on one day, so none saw a midnight pass.
- 400,000 jobs saved by the 2,000 MB release. Then 16 callers at once sent reruns, repeats and
  withdrawals, while the server was killed 25 times. The total was exact, as were 3,000 sampled ids.
- Offsets, leap seconds and fractions in times, the years 0 and 9999, ids with `#`, `@`, `:` and
  dots, odd numbers in JSON, and fifteen calls as each kind of key and as a stranger.
- One group's usage at the 2^56 limit on each day of a year, at the top speed and the slowest fade.
- A second server on the same data, and each `state.*` file cut in half or removed. The server
  either refused to start or had every charge.
