// Who may do what. Handlers look inside stored rows only through these functions.
import error
import server/http { Request, Response, SignedIn }
import server/private_rows
import server/saved_state { Tx }
import ./club { Club }
import ./member { MemberId }
import ./state { Application, database, State }

// Who in a club may take an action.
pub type Allowed = members | officers | officers_or(MemberId)

// Someone outside the club gets 404, as if it didn't exist.
pub fn club_for(state: State, user_id: Str, club_id: Str, allowed: Allowed) -> Club {
  claim if succeeds {
    state.club(club_id) is some(saved) and identical(saved, result)
  }

  claim if succeeds { result.members.has(user_id) }
  claim if succeeds and allowed is :officers { result.members[user_id].role is :officer }
  claim if succeeds and allowed is :officers_or(id) {
    id == user_id or result.members[user_id].role is :officer
  }

  stored = error.found(state.clubs.get(club_id))
  club = stored.read(private_rows.read_as(club_id)) else panic("a club is its own owner")
  member = club.members.get(user_id) else fail error.not_found()
  is_allowed = match allowed {
    :members => true
    :officers => member.role is :officer
    :officers_or(id) => member.role is :officer or id == user_id
  }

  if not is_allowed {
    fail error.forbidden("only an officer may do that", code: "officers_only")
  }

  club
}

// Checks the caller and edits the club in one change. If `change` fails, nothing is saved.
pub fn change_club(
  caller: SignedIn<Text>,
  request: Request,
  club_id: Str,
  allowed: Allowed,
  change: fn(edit Club, edit Tx) -> Response fails error.Error,
) -> Response {
  database.write(request, caller, (state, tx) => {
    var club = club_for(state, tx.user_id, club_id, allowed)
    response = change(edit club, edit tx)
    state.save_club(club_id, club)
    response
  })
}

// Only officers see who has applied.
pub fn applications_for(state: State, user_id: Str, club_id: Str) -> Map<MemberId, Application> {
  _ = club_for(state, user_id, club_id, :officers)
  reader = private_rows.read_as(club_id)
  var found = Map<MemberId, Application>()
  for row in state.applications.all().under(club_id) {
    found[row.key().1] = row.value().read(reader) else panic("an application is its club's")
  }

  found
}

// An applicant may withdraw, and an officer may decline.
pub fn permit_dropping_application(state: State, user_id: Str, club_id: Str, applicant_id: Str) {
  if user_id != applicant_id { _ = club_for(state, user_id, club_id, :officers) }
}
