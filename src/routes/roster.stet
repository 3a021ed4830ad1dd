// Joining and leaving a club. Someone who has been given its id applies, and an officer admits
// them.
import error
import json { Json }
import time
import server/http { Request, Response, SignedIn }
import server/private_rows { Private }
import server/verbs { Verbs }
import /src/access
import /src/member { Role }
import /src/profile { Profile }
import /src/state { Application, database }

pub fn add_routes(edit router: http.Router<Text>) {
  router.write("PUT /clubs/:club_id/application", apply)
  router.read("GET /clubs/:club_id/applications", list_applications)
  router.write("POST /clubs/:club_id/applications/:applicant_id/admit", admit)
  router.write("DELETE /clubs/:club_id/applications/:applicant_id", drop_application)
  router.write("PUT /clubs/:club_id/members/:member_id/role", set_role)
  router.write("DELETE /clubs/:club_id/members/:member_id", remove)
}

data ApplicationView is Json { id: Text, name: Text, profile: Profile }

fn application_view(id: Str, application: Application) -> ApplicationView {
  ApplicationView { id, name: application.name, profile: application.profile }
}

fn apply(caller: SignedIn<Text>, request: Request, club_id: Str, profile: Profile) -> Response {
  database.write(request, caller, (state, tx) => {
    if not state.clubs.has(club_id) { fail error.not_found() }
    if state.clubs_of(tx.user_id).has(club_id) {
      fail error.conflict("you're already a member", code: "already_a_member")
    }

    profile.check_stay(time.date(tx.now))
    account = error.found(tx.members.get(tx.user_id))
    application = Application { name: account.name, profile }
    state.applications.put((club_id, tx.user_id), Private(club_id, application))
    http.json_of(200, application_view(tx.user_id, application))
  })
}

data Applications is Json { applications: List<ApplicationView> }

fn list_applications(caller: SignedIn<Text>, request: Request, club_id: Str) -> Applications {
  database.read(request, state => {
    applications = access.applications_for(state, caller, club_id).map(application_view)
    Applications { applications }
  })
}

fn admit(caller: SignedIn<Text>, request: Request, club_id: Str, applicant_id: Str) -> Response {
  access.change_club_and_state(caller, request, club_id, (id, club, state, tx) => {
    application = access.application_to_admit(state, tx, id, applicant_id)
    club.admit(applicant_id, application.name, application.profile)
    state.applications.remove((id, applicant_id))
    http.empty(204)
  })
}

fn drop_application(
  caller: SignedIn<Text>,
  request: Request,
  club_id: Str,
  applicant_id: Str,
) -> Response {
  database.write(request, caller, (state, tx) => {
    access.permit_dropping_application(state, tx, club_id, applicant_id)
    if not state.applications.has((club_id, applicant_id)) { fail error.not_found() }
    state.applications.remove((club_id, applicant_id))
    http.empty(204)
  })
}

data NewRole is Json { role: Role }

fn set_role(
  caller: SignedIn<Text>,
  request: Request,
  club_id: Str,
  member_id: Str,
  new: NewRole,
) -> Response {
  access.change_club(caller, request, club_id, (club, tx) => {
    access.permit(club, tx.user_id, :officers)
    club.set_role(member_id, new.role)
    http.empty(204)
  })
}

fn remove(caller: SignedIn<Text>, request: Request, club_id: Str, member_id: Str) -> Response {
  access.change_club(caller, request, club_id, (club, tx) => {
    access.permit(club, tx.user_id, :officers_or(member_id))
    club.remove_member(member_id)
    if member_id != tx.user_id { tx.withhold_stored_responses(member_id) }
    http.empty(204)
  })
}
