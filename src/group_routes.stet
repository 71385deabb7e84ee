// The routes for groups and their shares.
import json { Json }
import server/http { Later, Request, Response, Staff }
import server/verbs { Verbs }
import ./paths
import ./state { database, Group }
import ./units { Share }

pub fn add_routes(edit router: http.Router<Text>) { router.write("PUT /groups/:group", put_share) }

data NewShare is Json { share: Share }
data ShareView is Json { group: Text, share: Share }

fn put_share(admin: Staff<Text>, request: Request, group: Str, new: Later<NewShare>) -> Response {
  name = paths.new_name("group", group)
  share = new.read().share
  database.write(request, admin, (state, _) => {
    state.groups.put(name, Group { share })
    http.json_of(200, ShareView { group: name, share })
  })
}
