// Books and changes random clubs as the days pass, and compares their bookings with a slow reading
// of the rules.
import random { Rng }
import time { Date }
import /src/booking { BookedSession, Booking, Bookings, HandoverId }
import /src/club { Club }
import /src/duty { Duty }
import /src/handover { Handover, Practice }
import /src/helpers { date, new_club }
import /src/profile { Profile }
import /src/schedule { Interval }
import ./diary
import ./model { is_free, sessions_needed }
import ./plan
import ./random_clubs { names, random_duty, random_profile }

// `bookings` is the model's own, and `seen` is what has happened so far.
data World { club: Club, today: Date, bookings: Bookings = Map(), seen: Set<Text> = Set() }

fn World.in_days(self, days: Int) -> Date { @today.plus_days(days) else panic("it's in range") }

fn World.handover(self, id: HandoverId) -> read Handover? {
  @club.members.get(id.successor_id)?.handovers.get(id.duty_id)
}

fn World.is_booked_elsewhere(self, person: Str, day: Date, duty_id: Str) -> Bool {
  @bookings.any((id, booking) => {
    not booking.is_lapsed
      and id.duty_id != duty_id
      and booking.sessions.any(
        it => it.on == day and (id.successor_id == person or it.teacher == person)
      )
  })
}

type Fault = in_the_past | not_a_duty_day | too_soon | not_qualified | not_free | double_booked

// Every rule that the session breaks, if it follows practice on `previous`.
fn World.faults(self, id: HandoverId, session: BookedSession, previous: Date?) -> List<Fault> {
  (on, schedule) = (session.on, @club.duties[id.duty_id].schedule)
  var faults = List<Fault>()
  if on < @today { faults.push(:in_the_past) }
  if schedule.occurrence_on(on) is none { faults.push(:not_a_duty_day) }
  if previous is some(day)
      and (on <= day or schedule.occurrence_on(on) == schedule.occurrence_on(day)) {
    faults.push(:too_soon)
  }

  teacher_id = session.teacher else "nobody"
  teacher = @club.members.get(teacher_id) else return faults + [Fault.not_qualified]
  was_learning = teacher.handovers.get(id.duty_id)?.practice.any(it => it.on >= on) == true
  if was_learning or not teacher.is_qualified(id.duty_id) { faults.push(:not_qualified) }
  for person in [id.successor_id, teacher_id] {
    if not is_free(@club.members[person].profile, on) { faults.push(:not_free) }
    if @is_booked_elsewhere(person, on, id.duty_id) { faults.push(:double_booked) }
  }

  faults
}

fn World.all_faults(self, id: HandoverId, sessions: [BookedSession]) -> List<Fault> {
  var faults = List<Fault>(), previous = @handover(id)?.practice.last()?.on
  for session in sessions {
    faults += @faults(id, session, previous)
    previous = session.on
  }

  faults
}

fn World.refusal(self, id: HandoverId, sessions: [BookedSession]) -> Text {
  if @handover(id)?.is_open() != true { return "not_open" }
  if sessions.size != sessions_needed(@club, id.duty_id, id.successor_id) { return "wrong_count" }
  @all_faults(id, sessions).min_by(fault => Int(fault))?.name else "accepted"
}

fn World.teachers_on(self, id: HandoverId, on: Date) -> List<Text> {
  @club.members.keys()
    .filter(teacher => @all_faults(id, [BookedSession { on, teacher }]).is_empty())
}

// For each occurrence that the handover could use by the deadline, the days that would do.
fn World.chances(self, id: HandoverId, deadline: Date) -> List<List<Date>> {
  var days = Map<Int, List<Date>>()
  for day in @today.through(deadline) {
    occurrence = @club.duties[id.duty_id].schedule.occurrence_on(day) else continue
    if not @teachers_on(id, day).is_empty() { days.get_or_insert(occurrence, []).push(day) }
  }

  days.values()
}

fn World.best_days(self, id: HandoverId, finish_by: Date) -> (Text, List<Date>?) {
  needed = sessions_needed(@club, id.duty_id, id.successor_id)
  if @handover(id)?.replaces is some(leaver) {
    in_time = @chances(id, min(finish_by, @club.last_day(leaver)))
    if in_time.size >= needed {
      return ("last_chances", in_time.last_items(needed).map(days => days[days.size - 1]))
    }
  }

  ever = @chances(id, finish_by)
  if ever.size < needed { return ("unbooked", none) }
  ("first_chances", ever.first_items(needed).map(days => days[0]))
}

fn World.handover_ids(self) -> List<HandoverId> {
  @club.members.keys().flat_map(successor_id => {
    @club.members[successor_id].handovers.map((duty_id, _) => HandoverId { duty_id, successor_id })
  })
}

const rarest_first: [Interval; 4] = [:year, :month, :week, :day]

fn World.book_all(edit self, finish_by: Date) {
  waiting = @handover_ids()
    .filter(id => @handover(id)?.is_open() == true and (@bookings.get(id)?.is_lapsed else true))
    .sorted_by(id => {
      duty = @club.duties[id.duty_id]
      "{rarest_first.find(duty.schedule.every) else panic("all are listed")} {duty.name} {id.successor_id}"
    })

  expect diary.waiting(@club) == waiting

  chosen = diary.choose_sessions(@club, waiting, @today, finish_by)
  for id in waiting {
    (outcome, days) = @best_days(id, finish_by)
    @seen.add(outcome)
    expect chosen.get(id).map(sessions => sessions.map(it => it.on)) == days
    sessions = chosen.get(id) else continue
    for BookedSession { on, teacher } in sessions {
      able = @teachers_on(id, on)
      expect able.any(it => it == teacher)
      if @handover(id)?.replaces is some(leaver) and able.has(leaver) { expect teacher == leaver }
    }

    @bookings[id] = Booking { sessions }
  }

  @club.book(chosen, @today)
}

// The days are mostly the duty's, and the teachers mostly qualified.
fn World.book_at_random(edit self, id: HandoverId, edit rng: Rng) {
  schedule = @club.duties[id.duty_id].schedule
  teachers = @club.members_who(member => member.is_qualified(id.duty_id))
  count = sessions_needed(@club, id.duty_id, id.successor_id)
    + if rng.below(20) == 0 { 1 } else { 0 }
  var sessions = List<BookedSession>(), day = rng.below(10) - 1
  for _ in 0..count {
    is_careful = rng.below(20) > 0
    while is_careful and schedule.occurrence_on(@in_days(day)) is none { day += 1 }
    teacher = if rng.below(20) > 0 and rng.choice(teachers) is some(it) {
      it[..]
    } else {
      names[rng.below(6)]
    }

    sessions.push(BookedSession { on: @in_days(day), teacher })
    day += if rng.below(10) == 0 { rng.below(3) - 1 } else { schedule.window_days + rng.below(3) }
  }

  expected = @refusal(id, sessions)
  var answer = "accepted"
  @club.book(Map.of_pairs([(id, sessions)]), @today) catch e { answer = e.client_code() }
  expect answer == expected
  @seen.add(answer)
  if answer == "accepted" { @bookings[id] = Booking { sessions } }
}

// Two of the duties share each name, and the names aren't in the order of the ids.
fn named_duty(duty_id: Str, edit rng: Rng) -> Duty {
  Duty {
    ..random_duty(edit rng),
    name: if duty_id < "2" { "Updates" } else { "Backups" },
    skills: [],
  }
}

fn roomy_profile(edit rng: Rng) -> Profile { Profile { ..random_profile(edit rng), duty_limit: 4 } }

fn World.change_club(edit self, id: HandoverId, edit rng: Rng) {
  HandoverId { duty_id, successor_id } = id
  other = names[rng.below(6)]
  match rng.below(44) {
    0 => @club.remove_member(other)
    1 => @club.admit(other, other, roomy_profile(edit rng))
    2 => if rng.below(3) == 0 { @club.remove_duty(duty_id) }
    3 => @club.call_off_handover(duty_id, successor_id)
    4 => @club.release(duty_id, successor_id)
    5..=7 => @club.edit_duty(duty_id, named_duty(duty_id, edit rng))
    8..=14 => @club.set_profile(other, random_profile(edit rng))
    15..=22 => @club.agree_handover(duty_id, successor_id, other, @today)
    23..=26 => {
      on = @handover(id)?.practice.last()?.on else return
      @club.take_back_practice(duty_id, successor_id, on, @today)
      if @bookings.swap_remove(id) is not none { @seen.add("taken_back") }
    }
    else => {
      step = @handover(id)?.steps_left().first() else return
      confirmed_by = rng.choice(@club.members_who(it => it.is_qualified(duty_id))) else return
      practice = Practice { step, on: @in_days(-rng.below(3)), confirmed_by }
      @club.confirm_practice(duty_id, successor_id, practice, @today)
      if edit @bookings.get(id) is some(booking) {
        _ = booking.sessions.remove(0)
        @seen.add("used_up")
      }
    }
  }
}

// What the rules make of the bookings, once the club has changed.
fn World.settled_bookings(self) -> Bookings {
  var settled = @bookings.filter((id, _) => @handover(id)?.is_open() == true)
  for id, edit booking in settled {
    if @all_faults(id, booking.sessions).any(it => it is not :in_the_past) {
      booking.is_lapsed = true
    }

    for edit session in booking.sessions {
      if not @club.members.has(session.teacher else continue) { session.teacher = none }
    }
  }

  settled
}

fn new_world(edit rng: Rng) -> World {
  today = date("2027-03-01")
  var club = new_club(List.filled_by(6, i => (names[5 - i], roomy_profile(edit rng))))
  for duty_id in ["0", "1", "2", "3"] {
    qualified = List.filled_by(2, _ => "{names[rng.below(6)]}")
    club.add_duty(duty_id, named_duty(duty_id, edit rng), qualified)
    for name in names {
      club.agree_handover(duty_id, name, qualified.get(rng.below(3)), today) catch _ {}
    }
  }

  World { club, today }
}

// Returns what happened.
fn play(seed: u64) -> Set<Text> {
  var rng = random.new(seed)
  var world = new_world(edit rng)
  for _ in 0..60 {
    id = rng.choice(world.handover_ids()) else break
    match rng.below(20) {
      0 => world.book_all(world.in_days(rng.below(if rng.below(4) == 0 { 500 } else { 60 }) - 1))
      1..=3 => world.today = world.in_days(rng.below(12))
      4..=10 => world.book_at_random(id, edit rng)
      else => world.change_club(id, edit rng) catch _ {}
    }

    world.bookings = world.settled_bookings()
    expect world.club.bookings == world.bookings
    for _, booking in world.bookings { world.seen.add(booking.status(world.today).name) }
  }

  // A plan panics unless it passes its own check, which covers bookings.
  _ = plan.make(world.club, world.today, world.in_days(180))
  world.seen
}

test "bookings are made, refused, used up and lapsed as the rules say" (seed: u64) {
  _ = play(seed)
}

test "the random clubs reach every refusal, status and way of choosing days" {
  var seen = Set<Text>()
  for seed in 0..50 { seen.add_all(play(u64(seed))) }

  // The last three are a booking that's accepted, one that's used, and one that taking back
  // removes.
  expect seen.size == 8 + 3 + 3 + 3
}
