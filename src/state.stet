// The stored data, and the rules about who may change it.
import server/private_rows { Private }
import server/saved_state { Tx }
import server/store
import ./club { Club }
import ./profile { Profile }

pub data Application { name: Text, profile: Profile }

// An application's key is its club and its applicant. The club owns it.
type ApplicationKey = (Text, Text)

pub type State {
  // A club is one row, which is its own owner. It's small, and every plan needs the whole of it.
  pub clubs: store.Table<Text, Private<Club>, store.InMemory, ClubIndexes> = store.Table(),
  pub applications: store.Table<ApplicationKey, Private<Application>, store.InMemory, ApplicationIndexes> =
    store.Table(),
}

pub State is store.Tables

pub data ClubIndexes { member: store.Index<Text> }

pub ClubIndexes is store.Indexes<Text, Private<Club>> {
  fn add_keys(edit self, _id: Text, stored: Private<Club>) {
    for id, _ in stored.read_for_index(@member).members { @member.add(id) }
  }
}

pub data ApplicationIndexes { applicant: store.Index<Text> }

pub ApplicationIndexes is store.Indexes<ApplicationKey, Private<Application>> {
  fn add_keys(edit self, key: ApplicationKey, _stored: Private<Application>) {
    @applicant.add(key.1)
  }
}

pub fn State.save_club(edit self, id: Str, take club: Club) { @clubs.put(id, Private(id, club)) }

pub fn State.clubs_of(self, user_id: Str) -> List<Text> {
  @clubs.all_with_key(it => it.member, user_id).keys()
}

pub const database = saved_state.Database<State>.new()

pub State is saved_state.Stored {
  keeps_members = true

  // This runs after every change. If a rule is broken, nothing is saved.
  fn rules(before: State, after: State, edit tx: Tx) {
    State { clubs, applications } = after  // A new table won't compile until it's listed here.

    // This only visits each changed club. The guards inside say what was wrong.
    _ = clubs.all_changes(before.clubs, (id, old_row, new_row) => {
      reader = private_rows.read_as(id)
      if old_row?.read(reader) is some(old_club) {
        tx.guard_rule("only its members can change a club", old_club.members.has(tx.user_id))
        if new_row?.read(reader) is some(new_club) { guard_edit(old_club, new_club, edit tx) }
      }

      true
    })

    only_own_application = applications.all_changes(
      before.applications,
      ((_, applicant), _, row) => { row is none or applicant == tx.user_id },
    )
    tx.guard_rule("nobody applies for someone else", only_own_application)

    club_count = clubs.count_by(it => it.member, tx.user_id)
      + applications.count_by(it => it.applicant, tx.user_id)
    tx.guard_rule(
      "an account is in or has applied to at most 20 clubs",
      club_count <= 20,
      message: "You're in too many clubs.",
    )

    has_room = applications.all_changes(before.applications, ((club_id, _), _, _) => {
      applications.count_under(club_id) <= 300
    })

    tx.guard_rule(
      "a club has at most 300 applications",
      has_room,
      message: "The club has too many applications waiting.",
    )
  }
}

fn guard_edit(before: Club, after: Club, edit tx: Tx) {
  only_own_profile = after.members.all((id, member) => {
    was = before.members.get(id) else return true
    id == tx.user_id or was.profile == member.profile
  })

  tx.guard_rule("a member can change only their own profile", only_own_profile)

  only_own_word = after.members.all((id, member) => member.handovers.all((duty_id, handover) => {
    earlier = before.members.get(id)?.handovers.get(duty_id)?.practice.size else 0
    handover.practice[earlier..].all(practice => practice.confirmed_by == tx.user_id)
  }))

  tx.guard_rule("nobody confirms practice in another's name", only_own_word)
}
