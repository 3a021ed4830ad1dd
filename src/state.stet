// The stored data, and the rules about who may change it.
import server/private_rows { Private }
import server/saved_state { Tx }
import server/store
import ./club { Club }

// A club is one row, which is its own owner. It's small, and every plan needs the whole of it.
pub type State {
  pub clubs: store.Table<Text, Private<Club>, store.InMemory, ClubIndexes> = store.Table(),
}

pub State is store.Tables

pub data ClubIndexes { member: store.Index<Text> }

pub ClubIndexes is store.Indexes<Text, Private<Club>> {
  fn add_keys(edit self, _id: Text, stored: Private<Club>) {
    for id, _ in stored.read_for_index(@member).members { @member.add(id) }
  }
}

pub const database = saved_state.Database<State>.new()

pub State is saved_state.Stored {
  keeps_members = true

  // This runs after every change. If a rule is broken, nothing is saved.
  fn rules(before: State, after: State, edit tx: Tx) {
    State { clubs } = after  // A new table won't compile until it's listed here.

    _ = clubs.all_changes(before.clubs, (id, old_row, new_row) => {
      reader = private_rows.read_as(id)
      if old_row?.read(reader) is some(old_club) {
        tx.guard_rule("only its members can change a club", old_club.members.has(tx.user_id))
        if new_row?.read(reader) is some(new_club) { guard_edit(old_club, new_club, edit tx) }
      }

      true
    })

    club_count = clubs.count_by(it => it.member, tx.user_id)
    tx.guard_rule(
      "an account can't found a club once it's in 20",
      club_count <= 20 or club_count <= before.clubs.count_by(it => it.member, tx.user_id),
      message: "You're in too many clubs.",
    )
  }
}

fn guard_edit(before: Club, after: Club, edit tx: Tx) {
  only_own_profile = after.members.all((id, member) => {
    was = before.members.get(id) else return true
    id == tx.user_id or was.profile == member.profile
  })

  tx.guard_rule("a member can change only their own profile", only_own_profile)
}
