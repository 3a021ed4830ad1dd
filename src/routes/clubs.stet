// Founding, reading and closing a club, and keeping one's profile in it.
import error
import json { Json }
import time
import server/http { Created, Reply, Request, Response, SignedIn }
import server/verbs { Verbs }
import /src/access
import /src/club { Club }
import /src/duty { Name }
import /src/member { Member, Role }
import /src/profile { Profile }
import /src/state { database }

pub fn add_routes(edit router: http.Router<Text>) {
  router.write("POST /clubs", found)
  router.read("GET /clubs", list)
  router.read("GET /clubs/:club_id", show)
  router.write("DELETE /clubs/:club_id", close)
  router.write("PUT /clubs/:club_id/profile", set_profile)
}

data MemberView is Json { id: Text, name: Text, role: Role, profile: Profile }
data ClubView is Json { id: Text, name: Text, members: List<MemberView> }

fn member_view(id: Str, member: Member) -> MemberView {
  MemberView { id, name: member.name, role: member.role, profile: member.profile }
}

fn club_view(club_id: Str, club: Club) -> ClubView {
  ClubView { id: club_id, name: club.name, members: club.members.map(member_view) }
}

data NewClub is Json { name: Name, profile: Profile }

fn found(caller: SignedIn<Text>, request: Request, new: NewClub) -> Response {
  database.write(request, caller, (state, tx) => {
    new.profile.check_stay(time.date(tx.now))
    account = error.found(tx.members.get(tx.user_id))
    club_id = tx.new_id()
    club = Club(new.name, tx.user_id, account.name, new.profile)
    state.add_club(club_id, club)
    Created(club_view(club_id, club)).respond()
  })
}

data ClubSummary { id: Text, name: Text }
data Clubs is Json { clubs: List<ClubSummary> }

fn list(caller: SignedIn<Text>, request: Request) -> Clubs {
  database.read(request, state => {
    clubs = state.clubs_of(caller.id).map(id => {
      ClubSummary { id, name: access.club_for(state, caller, id).name }
    })

    Clubs { clubs }
  })
}

fn show(caller: SignedIn<Text>, request: Request, club_id: Str) -> ClubView {
  database.read(request, state => club_view(club_id, access.club_for(state, caller, club_id)))
}

fn close(caller: SignedIn<Text>, request: Request, club_id: Str) -> Response {
  database.write(request, caller, (state, tx) => {
    access.permit(access.club_to_change(state, tx, club_id), tx.user_id, :officers)
    state.clubs.remove(club_id)
    _ = state.applications.remove_range(:under(club_id))
    http.empty(204)
  })
}

fn set_profile(
  caller: SignedIn<Text>,
  request: Request,
  club_id: Str,
  profile: Profile,
) -> Response {
  access.change_club(caller, request, club_id, (club, tx) => {
    profile.check_stay(time.date(tx.now))
    club.set_profile(tx.user_id, profile)
    http.json_of(200, member_view(tx.user_id, club.members[tx.user_id]))
  })
}
