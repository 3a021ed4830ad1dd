// The club's systems and their duties, which officers keep and every member can read.
import format { Flat }
import json { Json }
import time
import server/http { Request, Response, SignedIn }
import server/verbs { Verbs }
import /src/access
import /src/club { Club }
import /src/duty { Duty, System }
import /src/member { MemberId }
import /src/state { database }

pub fn add_routes(edit router: http.Router<Text>) {
  router.read("GET /clubs/:club_id/systems", list_systems)
  router.write("POST /clubs/:club_id/systems", add_system)
  router.write("PUT /clubs/:club_id/systems/:system_id", edit_system)
  router.write("DELETE /clubs/:club_id/systems/:system_id", remove_system)

  router.read("GET /clubs/:club_id/duties", list_duties)
  router.write("POST /clubs/:club_id/duties", add_duty)
  router.write("PUT /clubs/:club_id/duties/:duty_id", edit_duty)
  router.write("DELETE /clubs/:club_id/duties/:duty_id", remove_duty)

  router.write("PUT /clubs/:club_id/duties/:duty_id/assigned/:member_id", assign)
  router.write("DELETE /clubs/:club_id/duties/:duty_id/assigned/:member_id", release)
}

data SystemView is Json { id: Text, name: Text, notes: Text }
data Systems is Json { systems: List<SystemView> }

fn system_view(id: Str, system: System) -> SystemView {
  SystemView { id, name: system.name, notes: system.notes }
}

fn list_systems(caller: SignedIn<Text>, request: Request, club_id: Str) -> Systems {
  database.read(request, state => {
    Systems { systems: access.club_for(state, caller, club_id).systems.map(system_view) }
  })
}

fn add_system(caller: SignedIn<Text>, request: Request, club_id: Str, system: System) -> Response {
  access.change_club(caller, request, club_id, (club, tx) => {
    access.permit(club, tx.user_id, :officers)
    id = tx.new_id()
    club.add_system(id, system)
    http.json_of(201, system_view(id, system))
  })
}

fn edit_system(
  caller: SignedIn<Text>,
  request: Request,
  club_id: Str,
  system_id: Str,
  system: System,
) -> Response {
  access.change_club(caller, request, club_id, (club, tx) => {
    access.permit(club, tx.user_id, :officers)
    club.edit_system(system_id, system)
    http.json_of(200, system_view(system_id, system))
  })
}

fn remove_system(
  caller: SignedIn<Text>,
  request: Request,
  club_id: Str,
  system_id: Str,
) -> Response {
  access.change_club(caller, request, club_id, (club, tx) => {
    access.permit(club, tx.user_id, :officers)
    club.remove_system(system_id)
    http.empty(204)
  })
}

data DutyView is Json {
  id: Text,
  duty: Flat<Duty>,
  qualified: List<MemberId>,
  assigned: List<MemberId>,
}

data Duties is Json { duties: List<DutyView> }

fn duty_view(club: Club, id: Str) -> DutyView {
  DutyView {
    id,
    duty: Flat(club.duties[id]),
    qualified: club.members_who(member => member.is_qualified(id)),
    assigned: club.members_who(member => member.assigned.has(id)),
  }
}

fn list_duties(caller: SignedIn<Text>, request: Request, club_id: Str) -> Duties {
  database.read(request, state => {
    club = access.club_for(state, caller, club_id)
    Duties { duties: club.duties.map((id, _) => duty_view(club, id)) }
  })
}

type Qualified = List<MemberId> where it.size <= 20, "can't name more than 20 members"
data NewDuty is Json { duty: Flat<Duty>, qualified: Qualified }

fn add_duty(caller: SignedIn<Text>, request: Request, club_id: Str, new: NewDuty) -> Response {
  access.change_club(caller, request, club_id, (club, tx) => {
    access.permit(club, tx.user_id, :officers)
    id = tx.new_id()
    club.add_duty(id, new.duty.value, new.qualified)
    http.json_of(201, duty_view(club, id))
  })
}

fn edit_duty(
  caller: SignedIn<Text>,
  request: Request,
  club_id: Str,
  duty_id: Str,
  duty: Duty,
) -> Response {
  access.change_club(caller, request, club_id, (club, tx) => {
    access.permit(club, tx.user_id, :officers)
    club.edit_duty(duty_id, duty)
    http.json_of(200, duty_view(club, duty_id))
  })
}

fn remove_duty(caller: SignedIn<Text>, request: Request, club_id: Str, duty_id: Str) -> Response {
  access.change_club(caller, request, club_id, (club, tx) => {
    access.permit(club, tx.user_id, :officers)
    club.remove_duty(duty_id)
    http.empty(204)
  })
}

fn assign(
  caller: SignedIn<Text>,
  request: Request,
  club_id: Str,
  duty_id: Str,
  member_id: Str,
) -> Response {
  access.change_club(caller, request, club_id, (club, tx) => {
    access.permit(club, tx.user_id, :officers)
    club.assign(duty_id, member_id, time.date(tx.now))
    http.json_of(200, duty_view(club, duty_id))
  })
}

fn release(
  caller: SignedIn<Text>,
  request: Request,
  club_id: Str,
  duty_id: Str,
  member_id: Str,
) -> Response {
  access.change_club(caller, request, club_id, (club, tx) => {
    access.permit(club, tx.user_id, :officers_or(member_id))
    club.release(duty_id, member_id)
    http.empty(204)
  })
}
