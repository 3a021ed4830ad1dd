// The stored data, and the rules about who may change it.
import time { Date }
import server/private_rows { Private }
import server/saved_state { Tx }
import server/store
import ./club { Club }
import ./history
import ./profile { Profile }
import ./roles
import ./saved_size

pub data Application { name: Text, profile: Profile }

// An application's key is its club and its applicant. The club owns it.
type ApplicationKey = (Text, Text)

pub type State {
  // A club is one row, which is its own owner. It's small, and every plan needs the whole of it.
  pub clubs: store.Table<Text, Private<Club>, store.InMemory, ClubIndexes> = store.Table(),
  pub applications: store.Table<ApplicationKey, Private<Application>, store.InMemory, ApplicationIndexes> =
    store.Table(),
}

pub State is store.Tables

pub data ClubIndexes { member: store.Index<Text>, saved_size: store.Index<Text> }

pub ClubIndexes is store.Indexes<Text, Private<Club>> {
  fn add_keys(edit self, club_id: Text, stored: Private<Club>) {
    for id, _ in stored.read_for_index(@member).members { @member.add(id) }
    @saved_size.add_amount(club_id, saved_size.estimate(stored.read_for_index(@saved_size)))
  }
}

pub data ApplicationIndexes { applicant: store.Index<Text> }

pub ApplicationIndexes is store.Indexes<ApplicationKey, Private<Application>> {
  fn add_keys(edit self, key: ApplicationKey, _stored: Private<Application>) {
    @applicant.add(key.1)
  }
}

pub spec fn State.club(self, id: Str) -> Club? { @clubs.row(id)?.read(private_rows.read_as(id)) }

pub fn State.add_club(edit self, id: Str, take club: Club) { @clubs.insert(id, Private(id, club)) }
pub fn State.save_club(edit self, id: Str, take club: Club) { @clubs.put(id, Private(id, club)) }

pub fn State.clubs_of(self, user_id: Str) -> List<Text> {
  @clubs.all_with_key(it => it.member, user_id).keys()
}

pub fn State.saved_size_of(self, club_id: Str) -> Size {
  @clubs.sum_by(it => it.saved_size, club_id)
}

pub const database = saved_state.Database<State>.new()

pub State is saved_state.Stored {
  keeps_members = true

  // This runs after every change. If a rule is broken, nothing is saved.
  fn rules(before: State, after: State, edit tx: Tx) {
    State { clubs, applications } = after  // A new table won't compile until it's listed here.

    // No route can break a rule that `guard_club` checks.
    if not tx.skips_proof {
      proved require every id: Text {
        identical(clubs.row(id), before.clubs.row(id))
          or is_fair_change(before, after, id, tx.user_id, time.date(tx.now))
      }
    }

    // Each `all_changes` compares the whole of a club, so the guards share this one.
    _ = clubs.all_changes(before.clubs, (id, old_row, new_row) => {
      guard_club(before, id, old_row, new_row, edit tx)
      true
    })

    only_own_application = applications.all_changes(
      before.applications,
      ((club_id, applicant), _, row) => {
        applicant == tx.user_id or (row is none and before.has_officer(club_id, tx.user_id))
      },
    )
    kept_applications = tx.keeps_rule(
      "an application is its applicant's, though an officer may remove it",
      only_own_application,
    )
    proved require kept_applications

    club_count = clubs.count_by(it => it.member, tx.user_id)
      + applications.count_by(it => it.applicant, tx.user_id)
    tx.guard_rule(
      "an account is in or has applied to at most 20 clubs",
      club_count <= 20,
      message: "You're in too many clubs.",
    )

    has_room = applications.all_changes(before.applications, ((club_id, _), _, _) => {
      applications.count_under(club_id) <= 300
    })

    tx.guard_rule(
      "a club has at most 300 applications",
      has_room,
      message: "The club has too many applications waiting.",
    )
  }
}

// What's proved of each club that a request founds, edits or closes.
spec fn is_fair_change(before: State, after: State, id: Str, user_id: Str, today: Date) -> Bool {
  now = after.club(id) else return after.clubs.row(id) is none and before.has_officer(id, user_id)
  was = before.club(id)
    else return before.clubs.row(id) is none and before.all_asked_to_join(id, now, user_id)
  was.members.has(user_id)
    and (was.has_officer(user_id) or roles.is_open_to(was, now, user_id))
    and (history.admits_nobody(was, now) or before.all_asked_to_join(id, now, user_id))
    and (history.keeps_records(was, now)
      or (was.has_officer(user_id) and history.keeps_records_apart_from_taking_back(was, now)))
    and history.is_own_word(was, now, user_id, today)
}

fn guard_club(
  before: State,
  id: Str,
  old_row: Private<Club>?,
  new_row: Private<Club>?,
  edit tx: Tx,
) {
  // The other rules couldn't read a club that had another owner.
  tx.guard_rule(
    "a club is its own owner",
    (old_row?.owner else id) == id and (new_row?.owner else id) == id,
  )

  reader = private_rows.read_as(id)
  now = new_row?.read(reader) else {
    tx.guard_rule("only an officer closes a club", before.has_officer(id, tx.user_id))
    return
  }

  if old_row?.read(reader) is some(was) { guard_edit(was, now, edit tx) }
  tx.guard_rule(
    "a new member has the profile that they applied with",
    before.all_asked_to_join(id, now, tx.user_id),
  )
}

fn guard_edit(was: Club, now: Club, edit tx: Tx) {
  tx.guard_rule("only its members can change a club", was.members.has(tx.user_id))
  tx.guard_rule(
    "a member can change only their own profile",
    history.only_own_profile(was, now, tx.user_id),
  )
  only_adds = history.only_teachers_add_practice(was, now)
  tx.guard_rule(
    "only confirmed practice qualifies anyone for a listed duty, and only an officer takes one back",
    (only_adds or (was.has_officer(tx.user_id) and history.takes_back_from_some_handover(was, now)))
      and history.only_new_duties_are_known(was, now),
  )
  tx.guard_rule(
    "taking back unqualifies nobody whose word later practice rests on",
    only_adds or history.confirmers_stay_qualified(was, now),
  )
  tx.guard_rule("no qualification or handover is dropped", history.nothing_is_forgotten(was, now))
  tx.guard_rule(
    "new practice is valid today, and the caller confirmed it",
    history.only_own_valid_practice(was, now, tx.user_id, time.date(tx.now)),
  )
  tx.guard_rule(
    "only an officer manages the club's people and duties",
    was.has_officer(tx.user_id) or roles.needs_no_officer(was, now, tx.user_id),
  )
}

fn State.has_officer(self, club_id: Str, user_id: Str) -> Bool {
  stored = @clubs.get(club_id) else return false
  stored.read(private_rows.read_as(club_id))?.has_officer(user_id) == true
}

// Whether each of the club's members is the caller, was in it already, or applied with their
// profile.
fn State.all_asked_to_join(self, club_id: Str, club: Club, user_id: Str) -> Bool {
  reader = private_rows.read_as(club_id)
  stored = @clubs.get(club_id)
  club.members.all((id, member) => {
    id == user_id
      or stored?.read(reader)?.members.has(id) == true
      or @applications.get((club_id, id))?.read(reader)?.profile == member.profile
  })
}
