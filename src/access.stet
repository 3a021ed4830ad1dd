// Who may do what. Handlers reach a stored club only through these functions.
import error
import server/private_rows
import ./club { Club }
import ./state { State }

// Someone outside the club gets 404, as if it didn't exist.
pub fn club_for(state: State, user_id: Str, club_id: Str) -> Club {
  claim if succeeds { result.members.has(user_id) }

  stored = error.found(state.clubs.get(club_id))
  club = error.found(stored.read(private_rows.read_as(club_id)))
  if not club.members.has(user_id) { fail error.not_found() }
  club
}
