// The routes that show where groups stand today.
import error
import json { Json }
import settings
import time { Date }
import server/http { Request, SignedIn }
import server/verbs { Verbs }
import ./access
import ./policy { Policy }
import ./state { database }
import ./units { amount_text, Name, Share }
import ./usage

pub fn add_routes(edit router: http.Router<Text>) { router.read("GET /groups/:group", show_group) }

data GroupView is Json { date: Date, group: Text, share: Share, faded_usage: Text }

fn show_group(caller: SignedIn<Text>, request: Request, group: Name) -> GroupView {
  (rules, today) = (settings.Given<Policy>.get(), time.date(Clock.now()))
  database.read(request, state => {
    access.check_leader(state, caller, group)
    share = error.found(state.groups.get(group)).share
    faded = usage.faded_usage(state, group, today.day_number(), rules.fade)
    GroupView { date: today, group, share, faded_usage: amount_text(faded) }
  })
}
