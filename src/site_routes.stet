// The routes for sites, their ratings and their counts of cores.
import error
import json { Json }
import time { Date }
import server/http { Later, Request, Response, SignedIn, Staff }
import server/verbs { Verbs }
import ./counts { CoreCount, Count, CountDay, Counts }
import ./paths
import ./ratings { Rating, Ratings }
import ./state { database }
import ./units { Name, Speed }

pub fn add_routes(edit router: http.Router<Text>) {
  router.read("GET /sites", list_sites)
  router.read("GET /sites/:site", show_site)
  router.write("PUT /sites/:site/ratings/:from", put_rating)
  router.write("DELETE /sites/:site/ratings/:from", delete_rating)
  router.write("PUT /sites/:site/cores/:from", put_count)
  router.write("DELETE /sites/:site/cores/:from", delete_count)
}

data RatingView { from: Date, speed: Speed }
data CountView { from: Date, cores: CoreCount }
data SiteView is Json { site: Text, ratings: List<RatingView>, cores: List<CountView> }

fn site_view(site: Str, ratings: Ratings, counts: Counts) -> SiteView {
  SiteView {
    site,
    ratings: ratings.entries.map(rating => {
      RatingView { from: Date.from_day_number(rating.from), speed: rating.speed }
    }),
    cores: counts.entries.map(count => {
      CountView { from: Date.from_day_number(count.from), cores: count.cores }
    }),
  }
}

data SiteNames is Json { sites: List<Text> }

fn list_sites(_: SignedIn<Text>, request: Request) -> SiteNames {
  database.read(request, state => SiteNames { sites: state.sites.all().keys() })
}

fn show_site(_: SignedIn<Text>, request: Request, site: Name) -> SiteView {
  database.read(request, state => {
    site_view(site, error.found(state.sites.get(site)), state.counts_at(site))
  })
}

data NewSpeed is Json { speed: Speed }

fn put_rating(
  admin: Staff<Text>,
  request: Request,
  site: Str,
  from: Str,
  new: Later<NewSpeed>,
) -> Response {
  name = paths.new_name("site", site)
  date = paths.new_date("from", from)
  rating = Rating { from: date.day_number(), speed: new.read().speed }
  database.write(request, admin, (state, _) => {
    ratings = state.rate_site(name, rating)
    http.json_of(200, site_view(name, ratings, state.counts_at(name)))
  })
}

fn delete_rating(admin: Staff<Text>, request: Request, site: Name, from: Date) -> Response {
  database.write(request, admin, (state, _) => {
    state.remove_rating(site, from.day_number()) catch e {
      fail match e {
        :no_such_rating => error.not_found()
        :first_rating => error.conflict("Add an earlier rating first.", code: "first_rating")
      }
    }

    http.empty(204)
  })
}

data NewCores is Json { cores: CoreCount }

// A count never creates its site, so the site is looked up, ahead of the date and the body.
fn put_count(
  admin: Staff<Text>,
  request: Request,
  site: Name,
  from: Str,
  new: Later<NewCores>,
) -> Response {
  database.write(request, admin, (state, _) => {
    ratings = error.found(state.sites.get(site))
    date = paths.new_date("from", from)
    day = error.check_field("from", CountDay.of(date.day_number()), "must be in 1970 or later")
    if not state.set_count(site, Count { from: day, cores: new.read().cores }) {
      fail error.new(422, "The count is dated before the site's first rating.", code: "no_rating")
    }

    http.json_of(200, site_view(site, ratings, state.counts_at(site)))
  })
}

fn delete_count(admin: Staff<Text>, request: Request, site: Name, from: Date) -> Response {
  database.write(request, admin, (state, _) => {
    if not state.remove_count(site, from.day_number()) { fail error.not_found() }
    http.empty(204)
  })
}
