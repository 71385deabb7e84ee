// The stored data, and the rules that every change to it has to follow.
import server/saved_state { Tx }
import server/store
import ./ratings { Rating, Ratings }
import ./units { Share, whole }

pub const admin_role = 1

pub data Group { share: Share }

pub type State {
  pub groups: store.Table<Text, Group> = store.Table(),
  pub sites: store.Table<Text, Ratings> = store.Table(),
}

pub State is store.Tables

pub const database = saved_state.Database<State>.new()

// Adds or corrects one of a site's ratings, and returns them all. The first one creates the site.
pub fn State.rate_site(edit self, site: Str, rating: Rating) -> Ratings {
  var ratings = @sites.get(site) else Ratings(rating)
  ratings.set(rating)
  @sites.put(site, ratings)
  ratings
}

pub State is saved_state.Stored {
  fn rules(before: State, after: State, edit tx: Tx) {
    // A new table won't compile until it's listed here.
    State { groups, sites } = after
    is_admin = tx.role >= admin_role

    only_admins = groups.all_changes(before.groups, (_, _, _) => is_admin)
      and sites.all_changes(before.sites, (_, _, _) => is_admin)

    tx.guard_rule("only an admin changes a group or a site", only_admins)

    still_rated = sites.all_changes(before.sites, (_, old_ratings, new_ratings) => {
      was = old_ratings else return true
      new_ratings is some(ratings) and ratings.first_day() <= was.first_day()
    })

    tx.guard_rule("a day that has a rating always will", still_rated)

    shares_fit = groups.total_change(before.groups, group => group.share.units) <= 0
      or groups.all().values().sum(group => group.share.units) <= whole

    tx.guard_rule(
      "the shares add up to at most 100%",
      shares_fit,
      message: "The shares would add up to more than 100%.",
    )

    tx.guard_rule(
      "there are at most 1,000 groups and 1,000 sites",
      groups.size() <= 1000 and sites.size() <= 1000,
      message: "There are too many groups or sites.",
    )
  }
}
