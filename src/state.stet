// The stored data, and the rules about who may change it.
import time
import server/private_rows { Private }
import server/saved_state { Tx }
import server/store
import ./club { Club }
import ./history
import ./profile { Profile }
import ./roles

pub data Application { name: Text, profile: Profile }

// An application's key is its club and its applicant. The club owns it.
type ApplicationKey = (Text, Text)

pub type State {
  // A club is one row, which is its own owner. It's small, and every plan needs the whole of it.
  pub clubs: store.Table<Text, Private<Club>, store.InMemory, ClubIndexes> = store.Table(),
  pub applications: store.Table<ApplicationKey, Private<Application>, store.InMemory, ApplicationIndexes> =
    store.Table(),
}

pub State is store.Tables

pub data ClubIndexes { member: store.Index<Text> }

pub ClubIndexes is store.Indexes<Text, Private<Club>> {
  fn add_keys(edit self, _id: Text, stored: Private<Club>) {
    for id, _ in stored.read_for_index(@member).members { @member.add(id) }
  }
}

pub data ApplicationIndexes { applicant: store.Index<Text> }

pub ApplicationIndexes is store.Indexes<ApplicationKey, Private<Application>> {
  fn add_keys(edit self, key: ApplicationKey, _stored: Private<Application>) {
    @applicant.add(key.1)
  }
}

pub spec fn State.club(self, id: Str) -> Club? { @clubs.row(id)?.read(private_rows.read_as(id)) }

pub fn State.add_club(edit self, id: Str, take club: Club) { @clubs.insert(id, Private(id, club)) }
pub fn State.save_club(edit self, id: Str, take club: Club) { @clubs.put(id, Private(id, club)) }

pub fn State.clubs_of(self, user_id: Str) -> List<Text> {
  @clubs.all_with_key(it => it.member, user_id).keys()
}

pub const database = saved_state.Database<State>.new()

pub State is saved_state.Stored {
  keeps_members = true

  // This runs after every change. If a rule is broken, nothing is saved.
  fn rules(before: State, after: State, edit tx: Tx) {
    State { clubs, applications } = after  // A new table won't compile until it's listed here.

    today = time.date(tx.now)

    // `all_edits` can only read a club that's its own owner.
    is_owned = clubs.all_changes(before.clubs, (id, old_row, new_row) => {
      (old_row?.owner else id) == id and (new_row?.owner else id) == id
    })

    kept_owner = tx.keeps_rule("a club is its own owner", is_owned)
    proved require kept_owner

    by_a_member = clubs.all_changes(before.clubs, (id, old_row, _) => {
      old_row?.read(private_rows.read_as(id))?.members.has(tx.user_id) else true
    })

    kept_members = tx.keeps_rule("only its members can change a club", by_a_member)
    proved require kept_members

    tx.guard_rule(
      "a member can change only their own profile",
      all_edits(before, after, (was, now) => history.only_own_profile(was, now, tx.user_id)),
    )

    tx.guard_rule(
      "only confirmed practice qualifies anyone for a listed duty",
      all_edits(
        before,
        after,
        (was, now) => history.only_teachers_add_practice(was, now)
          and history.only_new_duties_are_known(was, now),
      ),
    )

    tx.guard_rule(
      "no qualification or handover is dropped",
      all_edits(before, after, history.nothing_is_forgotten),
    )

    tx.guard_rule(
      "new practice is valid today, and the caller confirmed it",
      all_edits(
        before,
        after,
        (was, now) => history.only_own_valid_practice(was, now, tx.user_id, today),
      ),
    )

    tx.guard_rule(
      "only an officer manages the club's people and duties",
      all_edits(before, after, (was, now) => {
        was.has_officer(tx.user_id) or roles.needs_no_officer(was, now, tx.user_id)
      }),
    )

    // No route can break those five.
    if not tx.skips_proof {
      proved require every id: Text {
        if before.club(id) is some(was)
            and after.club(id) is some(now)
            and not identical(was, now) {
          history.keeps_records(was, now)
            and history.is_own_word(was, now, tx.user_id, today)
            and (was.has_officer(tx.user_id) or roles.is_open_to(was, now, tx.user_id))
        }
      }
    }

    closed_by_officer = clubs.all_changes(before.clubs, (id, _, new_row) => {
      new_row is not none or before.has_officer(id, tx.user_id)
    })

    kept_closing = tx.keeps_rule("only an officer closes a club", closed_by_officer)
    proved require kept_closing

    all_applied = clubs.all_changes(before.clubs, (id, _, new_row) => {
      club = new_row?.read(private_rows.read_as(id)) else return true
      before.all_asked_to_join(id, club, tx.user_id)
    })

    tx.guard_rule("a new member has the profile that they applied with", all_applied)
    if not tx.skips_proof {
      proved require every id: Text {
        if after.club(id) is some(now) {
          (before.club(id) is some(was)
              and (identical(was, now) or history.admits_nobody(was, now)))
            or before.all_asked_to_join(id, now, tx.user_id)
        }
      }
    }

    only_own_application = applications.all_changes(
      before.applications,
      ((club_id, applicant), _, row) => {
        applicant == tx.user_id or (row is none and before.has_officer(club_id, tx.user_id))
      },
    )
    kept_applications = tx.keeps_rule(
      "an application is its applicant's, though an officer may remove it",
      only_own_application,
    )
    proved require kept_applications

    club_count = clubs.count_by(it => it.member, tx.user_id)
      + applications.count_by(it => it.applicant, tx.user_id)
    tx.guard_rule(
      "an account is in or has applied to at most 20 clubs",
      club_count <= 20,
      message: "You're in too many clubs.",
    )

    has_room = applications.all_changes(before.applications, ((club_id, _), _, _) => {
      applications.count_under(club_id) <= 300
    })

    tx.guard_rule(
      "a club has at most 300 applications",
      has_room,
      message: "The club has too many applications waiting.",
    )
  }
}

// Whether `rule` holds of each club that was edited, as it was and as it is now.
inline fn all_edits(before: State, after: State, rule: fn(Club, Club) -> Bool) -> Bool {
  after.clubs.all_changes(before.clubs, (id, old_row, new_row) => {
    reader = private_rows.read_as(id)
    if old_row?.read(reader) is some(was) and new_row?.read(reader) is some(now) {
      rule(was, now)
    } else {
      true
    }
  })
}

fn State.has_officer(self, club_id: Str, user_id: Str) -> Bool {
  stored = @clubs.get(club_id) else return false
  stored.read(private_rows.read_as(club_id))?.has_officer(user_id) == true
}

// Whether each of the club's members is the caller, was in it already, or applied with their
// profile.
fn State.all_asked_to_join(self, club_id: Str, club: Club, user_id: Str) -> Bool {
  reader = private_rows.read_as(club_id)
  stored = @clubs.get(club_id)
  club.members.all((id, member) => {
    id == user_id
      or stored?.read(reader)?.members.has(id) == true
      or @applications.get((club_id, id))?.read(reader)?.profile == member.profile
  })
}
