// Who may do what. Handlers reach a stored club only through these functions.
import error
import server/http { Request, Response, SignedIn }
import server/private_rows { Private }
import server/saved_state { Tx }
import ./club { Club }
import ./state { database, State }

// Someone outside the club gets 404, as if it didn't exist.
pub fn club_for(state: State, user_id: Str, club_id: Str) -> Club {
  claim if succeeds { result.members.has(user_id) }

  stored = error.found(state.clubs.get(club_id))
  club = error.found(stored.read(private_rows.read_as(club_id)))
  if not club.members.has(user_id) { fail error.not_found() }
  club
}

// Checks the caller and edits the club in one change. If `change` fails, nothing is saved.
pub fn change_club(
  caller: SignedIn<Text>,
  request: Request,
  club_id: Str,
  change: fn(edit Club, edit Tx) -> Response fails error.Error,
) -> Response {
  database.write(request, caller, (state, tx) => {
    var club = club_for(state, tx.user_id, club_id)
    response = change(edit club, edit tx)
    state.clubs.put(club_id, Private(club_id, club))
    response
  })
}
