// Signing up, logging in and out, and deleting an account.
import error
import server/account
import server/http { Anyone, NoLimit, Request, Response, SignedIn }
import server/members
import server/verbs { Verbs }
import /src/state { database }

pub fn add_routes(edit router: http.Router<Text>) {
  router.write("POST /logout", log_out)

  // These hash a password, so they get a longer time limit.
  router.with(members.slow, group => {
    group.write("POST /join", join)
    group.write("POST /login", log_in)
    group.write("DELETE /me", delete_account)
  })
}

// server/members limits the rate of these two itself.
fn join(_: Anyone<NoLimit>, request: Request) -> Response {
  members.sign_up_by_name(request, database)
}

fn log_in(_: Anyone<NoLimit>, request: Request) -> Response {
  members.log_in_by_name(request, database)
}

fn log_out(caller: SignedIn<Text>, request: Request) -> Response {
  members.log_out(request, caller, database)
}

// Ten minutes after logging in, this needs the password. It's refused to a club's members, so that
// no club is left with an officer who can't log in.
fn delete_account(caller: SignedIn<Text>, request: Request) -> Response {
  members.confirm_caller(request, caller, account.password_if_sent(request), database, grace: 600s)
  database.write(request, caller, (state, tx) => {
    user_id = tx.user_id
    if not state.clubs_of(user_id).is_empty() {
      fail error.conflict("leave your clubs first", code: "still_a_member")
    }

    for key in state.applications.all_with_key(it => it.applicant, user_id).keys() {
      state.applications.remove(key)
    }

    members.remove_account(edit tx, user_id, members.as_self(), database)
    http.empty(204)
  })
}
