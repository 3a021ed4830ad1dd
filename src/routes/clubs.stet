// Founding a club and reading it.
import error
import json { Json }
import server/http { Created, Reply, Request, Response, SignedIn }
import server/private_rows { Private }
import server/verbs { Verbs }
import /src/access
import /src/club { Club, Name, Role }
import /src/state { database }

pub fn add_routes(edit router: http.Router<Text>) {
  router.write("POST /clubs", found)
  router.read("GET /clubs/:club_id", show)
}

data MemberView { id: Text, name: Text, role: Role }
data ClubView is Json { id: Text, name: Text, members: List<MemberView> }

fn club_view(club_id: Str, club: Club) -> ClubView {
  members =
    club.members.map((id, member) => MemberView { id, name: member.name, role: member.role })
  ClubView { id: club_id, name: club.name, members }
}

data NewClub is Json { name: Name }

fn found(caller: SignedIn<Text>, request: Request, new: NewClub) -> Response {
  database.write(request, caller, (state, tx) => {
    account = error.found(tx.members.get(tx.user_id))
    club_id = tx.new_id()
    club = Club(new.name, tx.user_id, account.name)
    state.clubs.insert(club_id, Private(club_id, club))
    Created(club_view(club_id, club)).respond()
  })
}

fn show(caller: SignedIn<Text>, request: Request, club_id: Str) -> ClubView {
  database.read(request, state => club_view(club_id, access.club_for(state, caller.id, club_id)))
}
