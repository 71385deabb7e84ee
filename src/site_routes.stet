// The routes for sites and their ratings.
import error
import json { Json }
import time { Date }
import server/http { Later, Request, Response, SignedIn, Staff }
import server/verbs { Verbs }
import ./paths
import ./ratings { Rating, Ratings }
import ./state { database }
import ./units { Name, Speed }

pub fn add_routes(edit router: http.Router<Text>) {
  router.read("GET /sites", list_sites)
  router.read("GET /sites/:site", show_site)
  router.write("PUT /sites/:site/ratings/:from", put_rating)
  router.write("DELETE /sites/:site/ratings/:from", delete_rating)
}

data RatingView { from: Date, speed: Speed }
data SiteView is Json { site: Text, ratings: List<RatingView> }

fn site_view(site: Str, ratings: Ratings) -> SiteView {
  SiteView {
    site,
    ratings: ratings.entries.map(rating => {
      RatingView { from: Date.from_day_number(rating.from), speed: rating.speed }
    }),
  }
}

data SiteNames is Json { sites: List<Text> }

fn list_sites(_: SignedIn<Text>, request: Request) -> SiteNames {
  database.read(request, state => SiteNames { sites: state.sites.all().keys() })
}

fn show_site(_: SignedIn<Text>, request: Request, site: Name) -> SiteView {
  database.read(request, state => site_view(site, error.found(state.sites.get(site))))
}

data NewSpeed is Json { speed: Speed }

fn put_rating(
  admin: Staff<Text>,
  request: Request,
  site: Str,
  from: Str,
  new: Later<NewSpeed>,
) -> Response {
  name = paths.new_name("site", site)
  date = paths.new_date("from", from)
  rating = Rating { from: date.day_number(), speed: new.read().speed }
  database.write(request, admin, (state, _) => {
    ratings = state.rate_site(name, rating)
    http.json_of(200, site_view(name, ratings))
  })
}

fn delete_rating(admin: Staff<Text>, request: Request, site: Name, from: Date) -> Response {
  database.write(request, admin, (state, _) => {
    state.remove_rating(site, from.day_number()) catch e {
      fail match e {
        :no_such_rating => error.not_found()
        :first_rating => error.conflict("Add an earlier rating first.", code: "first_rating")
      }
    }

    http.empty(204)
  })
}
