import server/http

with Backlog = Tally(), LargeChanges = semaphore.Semaphore.new(1)

fn save(bytes: Size) { _ = in_turn(bytes, () => http.empty(204)) }

test "of many large changes at once, only as many as fit are saved before the next compaction" {
  began = Clock.monotonic()
  (ends, _) = tasks.all(
    () => tasks.map_index(15, _ => {
      _ = in_turn(10_000_000, () => {
        _ = tasks.sleep(10ms)
        http.empty(204)
      })

      (Clock.monotonic() - began).seconds()
    }),
    () => {
      _ = tasks.sleep(3s)
      Backlog.clear()
    },
  )

  expect ends.sorted() == List.filled(10, 0) + List.filled(5, 3)
}

test "a change that's refused doesn't count, or keep the next one waiting" {
  expect in_turn(100_000_000, () => fail error.forbidden()) fails error.Error { status: 403, .. }
  save(1_000_000)
}

test "changes are refused while a compaction takes too long, and accepted after it" {
  save(100_000_000)
  _ = tasks.map_index(3, _ => { expect save(1_000_000) fails error.Error { status: 429, .. } })
  Backlog.clear()
  save(1_000_000)
}
