// The stored data, and the rules that every change to it has to follow.
import error
import json { Json }
import server/saved_state { Tx }
import server/store
import ./counts { Count, Counts }
import ./dated { governs, has_one_from }
import ./jobs { cores_to_bill, Job }
import ./ledger { Ledger, Page, part_of }
import ./ratings { Rating, Ratings, RemoveError }
import ./units { Day, Share, whole }

pub const admin_role = 1

pub data Group { share: Share }

// Whom a key was issued to: a site, the leader of a group, or a scheduler, each by name.
pub type Holder = site(Text) | leader(Text) | scheduler(Text)
pub Holder is Json

pub data ApiKey { hash: Text, holder: Holder }
pub data KeyIndexes { hash: store.Index<Text> }

KeyIndexes is store.Indexes<Text, ApiKey> {
  fn add_keys(edit self, _id: Text, key: ApiKey) { @hash.add_unique(key.hash) }
}

pub type State {
  pub groups: store.Table<Text, Group> = store.Table(),
  pub sites: store.Table<Text, Ratings> = store.Table(),
  pub counts: store.Table<Text, Counts> = store.Table(),
  pub keys: store.Table<Text, ApiKey, store.InMemory, KeyIndexes> = store.Table(),

  // By site and the run's name, which runs.stet makes from the job's id. Rankings never read these,
  // and there may be millions, so they're on disk.
  pub jobs: store.Table<(Text, Text), Job, store.OnDisk> = store.Table(),
  pub ledger: Ledger = Ledger(),
}

pub State is store.Tables

pub const database = saved_state.Database<State>.new()

// The core-seconds that the stored jobs ran for this group at this site on this day.
pub spec fn State.reported(self, group: Text, site: Text, day: Int) -> Int {
  @jobs.entries().sum((((ran_at, _), job)) => part_of(job, ran_at, group, site, day))
}

// Each job is in the ledger once, under its own group, site and days, and nothing else is.
pub spec fn State.ledger_matches_jobs(self) -> Bool {
  every group: Text, site: Text, day: Int {
    @ledger.used(group, site, day) == @reported(group, site, day)
  }
}

pub spec fn State.is_rated(self, site: Text, day: Int) -> Bool {
  @sites.row(site) is some(ratings) and ratings.first_day() <= day
}

// Every job has its group, and all work is on days that have a rating.
pub spec fn State.work_is_chargeable(self) -> Bool {
  jobs_are = every key: (Text, Text) {
    if @jobs.row(key) is some(job) {
      @groups.row(job.group) is not none and @is_rated(key.0, job.first_day())
    }
  }

  jobs_are and every group: Text, site: Text, day: Int {
    @ledger.used(group, site, day) == 0 or @is_rated(site, day)
  }
}

// So counted cores always have a speed.
pub spec fn State.counts_are_rated(self) -> Bool {
  every site: Text {
    if @counts.row(site) is some(counts) {
      @sites.row(site) is not none and every count in counts.entries { @is_rated(site, count.from) }
    }
  }
}

// A new server starts out valid, and the last lines of `rules` prove that every route keeps it so.
pub spec fn State.is_valid(self) -> Bool {
  @ledger_matches_jobs() and @work_is_chargeable() and @counts_are_rated()
}

pub proof fn new_state_is_valid() { claim State {}.is_valid() }

// What a group is charged for one day at one site, as an Amount.
pub spec fn State.charged(self, group: Text, site: Text, day: Day) -> Int {
  speed = @sites.row(site)?.speed_on(day) else return 0
  @ledger.used(group, site, day) * speed.units
}

// Whether the two differ in nothing but this site's ratings.
pub spec fn State.only_rerates(self, before: State, site: Text) -> Bool {
  identical(self, State { ..before, sites: @sites }) and @sites.differs_only_at(before.sites, site)
}

// Adds or corrects one of a site's ratings, and returns them all. The first one creates the site.
pub fn State.rate_site(edit self, site: Text, rating: Rating) -> Ratings {
  claim @only_rerates(old self, site)
  claim every group: Text, other: Text, day: Day {
    other == site or @charged(group, other, day) == (old self).charged(group, other, day)
  }

  claim if (old self).counts_are_rated() { @counts_are_rated() }
  claim identical(@sites.row(site), some(result))
  claim if (old self).sites.row(site) is none { result.entries == [rating] }

  // At the site itself, the days that this rating covers are charged at its speed, and no others.
  claim if (old self).sites.row(site) is some(was) {
    every group: Text, day: Day {
      @charged(group, site, day)
        == if governs(was.entries, rating.from, day) {
          @ledger.used(group, site, day) * rating.speed.units
        } else {
          (old self).charged(group, site, day)
        }
    }
  }

  var ratings = @sites.get(site) else Ratings(rating)
  ratings.set(rating)
  @sites.put(site, ratings)
  ratings
}

pub fn State.remove_rating(edit self, site: Text, from: Day) {
  claim @only_rerates(old self, site)
  claim every group: Text, other: Text, day: Day {
    other == site or @charged(group, other, day) == (old self).charged(group, other, day)
  }

  claim if fails { identical(self, old self) }
  claim succeeds
    == ((old self).sites.row(site) is some(was)
      and has_one_from(was.entries, from)
      and from > was.first_day())

  // At the site itself, the days that it covered fall back to the rating before it, and no others.
  claim if succeeds and (old self).sites.row(site) is some(was) {
    every group: Text, day: Day {
      @charged(group, site, day)
        == if governs(was.entries, from, day) {
          @ledger.used(group, site, day) * (was.speed_on(from - 1)?.units else 0)
        } else {
          (old self).charged(group, site, day)
        }
    }
  }

  var ratings = @sites.get(site) else fail RemoveError.no_such_rating
  ratings.remove(from)
  @sites.put(site, ratings)
}

pub fn State.counts_at(self, site: Text) -> Counts { @counts.get(site) else Counts() }

// Whether the two differ in nothing but this site's counts.
pub spec fn State.only_recounts(self, before: State, site: Text) -> Bool {
  identical(self, State { ..before, counts: @counts })
    and @counts.differs_only_at(before.counts, site)
}

// Adds or corrects one of a site's counts. Returns false if the site has no rating on that day.
pub fn State.set_count(edit self, site: Text, count: Count) -> Bool {
  claim @only_recounts(old self, site)
  claim result == (old self).is_rated(site, count.from)
  claim if result { @counts_at(site).entries.has(count) } else { identical(self, old self) }
  claim if (old self).counts_are_rated() { @counts_are_rated() }

  if @sites.get(site)?.speed_on(count.from) is none { return false }
  var counts = @counts_at(site)
  counts.set(count)
  @counts.put(site, counts)
  true
}

// Returns false if the site has no count with that date.
pub fn State.remove_count(edit self, site: Text, from: Day) -> Bool {
  claim @only_recounts(old self, site)
  claim result == has_one_from((old self).counts_at(site).entries, from)
  claim not has_one_from(@counts_at(site).entries, from)
  claim if (old self).counts_are_rated() { @counts_are_rated() }

  var counts = @counts_at(site)
  if not counts.remove(from) { return false }
  @counts.put(site, counts)
  true
}

pub State is saved_state.Stored {
  // A key may be revoked while a request that it signed in is waiting for its turn.
  fn check_caller(self, user: saved_state.AppUser, _now: Moment) {
    if user.key_hash is not none and not @keys.has(user.id) {
      fail error.new(401, code: "key_revoked")
    }
  }

  fn rules(before: State, after: State, edit tx: Tx) {
    // A new table won't compile until it's listed here.
    State { groups, sites, counts, keys, jobs, ledger } = after
    is_admin = tx.role >= admin_role

    only_admins = groups.all_changes(before.groups, (_, _, _) => is_admin)
      and sites.all_changes(before.sites, (_, _, _) => is_admin)
      and counts.all_changes(before.counts, (_, _, _) => is_admin)
      and keys.all_changes(before.keys, (_, _, _) => is_admin)

    kept_only_admins = tx.keeps_rule("only an admin changes a group, a site or a key", only_admins)
    proved require kept_only_admins

    holder = before.keys.get(tx.user_id)?.holder
    own_usage = jobs.all_changes(before.jobs, ((site, _), _, _) => holder == :site(site))
      and ledger.pages.all_changes(
        before.ledger.pages,
        ((_, site, _), _, _) => holder == :site(site),
      )

    kept_own_usage =
      tx.keeps_rule("only a site or an admin changes its usage", is_admin or own_usage)
    proved require kept_own_usage

    billed_once = jobs.all_changes(before.jobs, (_, old_job, new_job) => {
      job = new_job else return true
      job.billed_cores == (old_job?.billed_cores else cores_to_bill(job.cores, job.memory_mb))
    })

    kept_billed_once =
      tx.keeps_rule("a job keeps the billed cores that were due when it came", billed_once)
    proved require kept_billed_once

    booked = ledger.pages.total_change(before.ledger.pages, page => page.total())
    reported = jobs.total_change(before.jobs, job => job.core_seconds())
    tx.guard_rule("the ledger adds up to the jobs", booked == reported)

    pages_are_used = ledger.pages.all_changes(before.ledger.pages, (_, _, page) => page != Page {})
    tx.guard_rule("no empty page is saved", pages_are_used)

    still_rated = sites.all_changes(before.sites, (_, old_ratings, new_ratings) => {
      was = old_ratings else return true
      new_ratings is some(ratings) and ratings.first_day() <= was.first_day()
    })

    kept_still_rated = tx.keeps_rule("a day that has a rating always will", still_rated)
    proved require kept_still_rated

    shares_fit = groups.total_change(before.groups, group => group.share.units) <= 0
      or groups.all().values().sum(group => group.share.units) <= whole

    tx.guard_rule(
      "the shares add up to at most 100%",
      shares_fit,
      message: "The shares would add up to more than 100%.",
    )

    tx.guard_rule(
      "there are at most 1,000 groups and 1,000 sites",
      groups.size() <= 1000 and sites.size() <= 1000,
      message: "There are too many groups or sites.",
    )

    if not tx.skips_proof {
      proved require if before.is_valid() { after.is_valid() }

      // A change to the ratings is to just one site's, and to nothing else.
      proved require identical(sites, before.sites)
        or any site: Text { after.only_rerates(before, site) }

      // The same goes for the counts, so they change no charge and no faded usage.
      proved require identical(counts, before.counts)
        or any site: Text { after.only_recounts(before, site) }
    }
  }
}
