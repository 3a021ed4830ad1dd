// Keeps a large club from filling the disk. Each change saves the whole club, and the store
// compacts only about a megabyte with each change, so a burst of larger ones would leave it ever
// further behind. Those are counted here, and wait every so often while it's compacted in full.
import error
import semaphore
import tasks
import server/http { Response }
import ./state { database }

// The store keeps up with a club of this many bytes by itself.
const small_club_bytes = 500_000

// The data can grow by twice this, since a compaction copies what's saved while it runs.
const bytes_between_compactions = 100_000_000

const longest_wait = 10s
const changed = tasks.Notify.new()

// What large clubs have saved since the last compaction.
pub type Tally { bytes: Int = 0 }

pub locked port Backlog = Tally { add, is_full, clear }

// Their changes go one at a time, so that none is still unsaved when a compaction clears the tally.
pub locked port LargeChanges = semaphore.Semaphore

pub fn Tally.new() -> Tally { Tally {} }

fn Tally.is_full(self) -> Bool { @bytes >= bytes_between_compactions }

fn Tally.add(edit self, bytes: Size) {
  @bytes += bytes
  if @is_full() { changed.wake_all() }
}

fn Tally.clear(edit self) {
  @bytes = 0
  changed.wake_all()
}

// Runs a write that saves the club. An outsider never waits, since theirs is refused.
pub fn pace(club_id: Str, user_id: Str, write: fn() -> Response fails error.Error) -> Response {
  state = database.state()
  bytes = state.saved_size_of(club_id)
  is_large = bytes > small_club_bytes and state.clubs_of(user_id).has(club_id)
  if is_large { in_turn(bytes, write) } else { write() }
}

fn in_turn(bytes: Size, write: fn() -> Response fails error.Error) -> Response {
  semaphore.with_permit(LargeChanges, longest_wait, () => {
    if not changed.wait_until(longest_wait, () => not Backlog.is_full()) { fail too_many() }
    response = write()
    Backlog.add(bytes)
    response
  }) catch tasks.CancelReason(_) {
    fail too_many()
  }
}

fn too_many() -> error.Error {
  refusal = error.new(429, "the club is changing too fast to save", code: "too_many_changes")
  error.with_retry_after(refusal, longest_wait)
}

pub fn compact_when_full() {
  while changed.wait_until(() => Backlog.is_full()) {
    database.erase_removed_data()
    Backlog.clear()
  }
}
