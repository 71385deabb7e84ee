// The core-seconds that each group has used at each site on each day.
//
// No rating is applied here, and no charge is stored anywhere. Charges are worked out when they're
// read, so correcting a rating has nothing to rewrite and can leave nothing stale.
import server/store
import ./jobs { Job }
import ./units { Day }

// A ranking reads all of history, which is far quicker with a run of days in each row.
const days_per_page = 32

pub data Page { core_seconds: [Size; days_per_page] = [0; days_per_page] }

pub fn Page.total(self) -> Int { @core_seconds.sum() }

pub fn first_day_of(page_number: Int) -> Int { page_number * days_per_page }

pub spec fn page_with(day: Int) -> Int { day.floor_div(days_per_page) }

// A page's key is its group, its site and its number.
pub type Ledger { pub readonly pages: store.Table<(Text, Text, Int), Page> = store.Table() }
pub Ledger is store.Tables { may edit }

pub fn Ledger.new() -> Ledger { Ledger {} }

pub fn Ledger.used(self, group: Text, site: Text, day: Int) -> Size {
  page = @pages.get((group, site, day.floor_div(days_per_page))) else return 0
  page.core_seconds[day.floor_mod(days_per_page)]
}

// Whether the two have the same pages for every other site.
pub spec fn Ledger.differs_only_at(self, before: Ledger, site: Text) -> Bool {
  every key: (Text, Text, Int) {
    key.1 == site or identical(@pages.row(key), before.pages.row(key))
  }
}

fn Ledger.set_used(edit self, group: Text, site: Text, day: Day, core_seconds: Size) {
  claim @differs_only_at(old self, site)
  claim every g: Text, s: Text, d: Int {
    @used(g, s, d)
      == if (g, s, d) == (group, site, day) { core_seconds } else { (old self).used(g, s, d) }
  }

  key = (group, site, day.floor_div(days_per_page))
  var page = @pages.get(key) else Page {}
  page.core_seconds[day.floor_mod(days_per_page)] = core_seconds
  if page == Page {} { @pages.remove(key) } else { @pages.put(key, page) }
}

// One group's use of one site on one day would be too large to count.
pub data Overflow {}

// Whether each of the job's days could still be counted with the job added.
pub spec fn Ledger.has_room_for(self, site: Text, job: Job) -> Bool {
  every day: Int {
    @used(job.group, site, day) + part_of(job, site, job.group, site, day) <= 1 << 56
  }
}

// Adds each of the job's pieces to its day.
pub fn Ledger.book(edit self, site: Text, job: Job) {
  claim @differs_only_at(old self, site)
  claim succeeds == (old self).has_room_for(site, job)
  claim if succeeds {
    every g: Text, s: Text, d: Int {
      @used(g, s, d) == (old self).used(g, s, d) + part_of(job, site, g, s, d)
    }
  }

  for done, piece in job.pieces() {
    invariant every g: Text, s: Text, d: Int {
      @used(g, s, d)
        == (old self).used(g, s, d)
          + if d < job.first_day() + done { part_of(job, site, g, s, d) } else { 0 }
    }

    total = Size.of(@used(job.group, site, piece.day) + piece.core_seconds) else fail Overflow {}
    @set_used(job.group, site, piece.day, total)
  }
}

// Takes back the pieces of a job that was booked.
pub fn Ledger.unbook(edit self, site: Text, job: Job) {
  claim @differs_only_at(old self, site)
  claim every g: Text, s: Text, d: Int {
    @used(g, s, d) == (old self).used(g, s, d) - part_of(job, site, g, s, d)
  }

  for done, piece in job.pieces() {
    invariant every g: Text, s: Text, d: Int {
      @used(g, s, d)
        == (old self).used(g, s, d)
          - if d < job.first_day() + done { part_of(job, site, g, s, d) } else { 0 }
    }

    left = Size.of(@used(job.group, site, piece.day) - piece.core_seconds) else job_was_not_booked()
    @set_used(job.group, site, piece.day, left)
  }
}

// This has a name so that `reporting.withdraw` can claim not to reach it.
fn job_was_not_booked() -> never { panic("the job was booked") }

// What a job that ran at `ran_at` adds to this group's use of this site on this day.
pub spec fn part_of(job: Job, ran_at: Text, group: Text, site: Text, day: Int) -> Int {
  if group == job.group and site == ran_at { job.billed_cores * job.seconds_on(day) } else { 0 }
}
