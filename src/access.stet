// Who may do what. Handlers look inside stored rows only through these functions.
import error
import server/http { Request, Response, SignedIn }
import server/private_rows
import server/saved_state { Tx }
import ./backlog
import ./club { Club }
import ./member { MemberId }
import ./state { Application, database, State }

// Someone outside the club gets 404, as if it didn't exist.
fn open_club(state: State, user_id: Str, club_id: Str) -> Club {
  claim succeeds == (state.club(club_id) is some(saved) and saved.members.has(user_id))
  claim if succeeds {
    state.club(club_id) is some(saved) and identical(saved, result)
  }

  claim succeeds or (fails error.Error(refusal) and identical(refusal, error.not_found()))

  stored = error.found(state.clubs.get(club_id))
  club = stored.read(private_rows.read_as(club_id)) else panic("a club is its own owner")
  if not club.members.has(user_id) { fail error.not_found() }
  club
}

// These two take the caller from the library, so that a route can't name someone else.
pub fn club_for(state: State, caller: SignedIn<Text>, club_id: Str) -> Club {
  claim if succeeds { result.members.has(caller.id) }

  open_club(state, caller.id, club_id)
}

pub fn club_to_change(state: State, tx: Tx, club_id: Str) -> Club {
  claim if succeeds { result.members.has(tx.user_id) }

  open_club(state, tx.user_id, club_id)
}

// Who may take an action that isn't open to every member.
pub type Allowed = officers | officers_or(MemberId)

// Call this inside a route's change, where the proof of `State.rules` can see it.
pub fn permit(club: Club, user_id: Str, allowed: Allowed) {
  claim succeeds
    == (club.members.get(user_id)?.role == :officer
      or (allowed is :officers_or(id) and id == user_id))

  if allowed is :officers_or(id) and id == user_id { return }
  if not club.has_officer(user_id) {
    fail error.forbidden("only an officer may do that", code: "officers_only")
  }
}

// Its teachers may, as well as those who could have made it.
pub fn permit_deleting_booking(club: Club, user_id: Str, duty_id: Str, successor_id: Str) {
  if club.booking(duty_id, successor_id)?.has_teacher(user_id) != true {
    permit(club, user_id, :officers_or(successor_id))
  }
}

// Edits a club for one of its members. If `change` fails, nothing is saved.
pub fn change_club(
  caller: SignedIn<Text>,
  request: Request,
  club_id: Str,
  change: fn(edit Club, edit Tx) -> Response fails error.Error,
) -> Response {
  change_club_and_state(caller, request, club_id, (_, club, _, tx) => change(edit club, edit tx))
}

// The same, for a change that edits other rows too. Every edit of a club is paced and saved here.
// `change` is passed the club's id, since the proof of `State.rules` can't tell that one which it
// captured is the same.
pub fn change_club_and_state(
  caller: SignedIn<Text>,
  request: Request,
  club_id: Str,
  change: fn(Str, edit Club, edit State, edit Tx) -> Response fails error.Error,
) -> Response {
  backlog.pace(club_id, caller.id, () => database.write(request, caller, (state, tx) => {
    var club = club_to_change(state, tx, club_id)
    response = change(club_id, edit club, edit state, edit tx)
    state.save_club(club_id, club)
    response
  }))
}

// Only officers see who has applied.
pub fn applications_for(
  state: State,
  caller: SignedIn<Text>,
  club_id: Str,
) -> Map<MemberId, Application> {
  claim succeeds == (state.club(club_id)?.has_officer(caller.id) == true)

  permit(club_for(state, caller, club_id), caller.id, :officers)
  reader = private_rows.read_as(club_id)
  var found = Map<MemberId, Application>()
  for row in state.applications.all().under(club_id) {
    found[row.key().1] = row.value().read(reader) else panic("an application is its club's")
  }

  found
}

pub fn application_to_admit(state: State, tx: Tx, club_id: Str, applicant_id: Str) -> Application {
  claim if succeeds { state.club(club_id)?.has_officer(tx.user_id) == true }

  permit(club_to_change(state, tx, club_id), tx.user_id, :officers)
  stored = error.found(state.applications.get((club_id, applicant_id)))
  stored.read(private_rows.read_as(club_id)) else panic("an application is its club's")
}

// An applicant may withdraw, and an officer may decline.
pub fn permit_dropping_application(state: State, tx: Tx, club_id: Str, applicant_id: Str) {
  if tx.user_id != applicant_id {
    permit(club_to_change(state, tx, club_id), tx.user_id, :officers)
  }
}
