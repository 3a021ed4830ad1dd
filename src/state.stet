// The stored data, and the rules about who may change it.
import server/private_rows { Private }
import server/saved_state { Tx }
import server/store
import ./club { Club }

// A club is one row, which is its own owner. It's small, and every plan needs the whole of it.
pub type State {
  pub clubs: store.Table<Text, Private<Club>, store.InMemory, ClubIndexes> = store.Table(),
}

pub State is store.Tables

pub data ClubIndexes { member: store.Index<Text> }

pub ClubIndexes is store.Indexes<Text, Private<Club>> {
  fn add_keys(edit self, _id: Text, stored: Private<Club>) {
    for id, _ in stored.read_for_index(@member).members { @member.add(id) }
  }
}

pub const database = saved_state.Database<State>.new()

pub State is saved_state.Stored {
  keeps_members = true

  // This runs after every change. If a rule is broken, nothing is saved.
  fn rules(before: State, after: State, edit tx: Tx) {
    State { clubs } = after  // A new table won't compile until it's listed here.

    only_members = clubs.all_old_rows(before.clubs, stored => {
      stored.read(private_rows.read_as(stored.owner))?.members.has(tx.user_id) == true
    })

    tx.guard_rule("only its members can change a club", only_members)

    club_count = clubs.count_by(it => it.member, tx.user_id)
    tx.guard_rule(
      "an account can't found a club once it's in 20",
      club_count <= 20 or club_count <= before.clubs.count_by(it => it.member, tx.user_id),
      message: "You're in too many clubs.",
    )
  }
}
