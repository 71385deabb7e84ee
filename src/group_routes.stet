// The routes for groups and their shares.
import json { Json }
import server/http { Request, Response, Staff }
import server/verbs { Verbs }
import ./state { database, Group }
import ./units { Name, Share }

pub fn add_routes(edit router: http.Router<Text>) { router.write("PUT /groups/:group", put_share) }

data NewShare is Json { share: Share }
data ShareView is Json { group: Text, share: Share }

fn put_share(admin: Staff<Text>, request: Request, group: Name, new: NewShare) -> Response {
  database.write(request, admin, (state, _) => {
    state.groups.put(group, Group { share: new.share })
    http.json_of(200, ShareView { group, share: new.share })
  })
}
