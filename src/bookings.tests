// Booking practice through the real server. Each scene begins on Friday 2027-01-08, and a date
// without a year is in 2027.
import json
import tasks
import server/scenarios { day, kill, move_clock, start }
import ./duty { Duty }
import ./helpers { leaving, period }
import ./people { booking_path, Person, sessions_body, sign_up }
import ./profile { Profile }
import ./scenes { day_of, new_scene, on_friday, Scene }

fn anns_profile() -> Profile {
  Profile { ..leaving("2027-06-15"), exams: [period("2027-05-10", "2027-06-04")] }
}

// Ann is the officer, and only she can do the daily Backups and Friday's Updates. Bo is her agreed
// successor for both.
fn with_club(play: fn(edit Scene)) {
  on_friday(() => {
    var scene = new_scene(anns_profile())
    Scene { club, ann, bo, .. } = scene
    scene.backups = ann.add_duty(club, scene.duty("Backups", "2027-01-01", :day), [ann])
    scene.updates = ann.add_duty(club, scene.updates_from("2027-01-01"), [ann])
    for duty in [scene.backups, scene.updates] { _ = ann.agree(duty, bo) }
    play(edit scene)
  })
}

fn Scene.updates_from(self, first_on: Str) -> Duty { @duty("Updates", first_on, :week) }

// A login lasts only a month.
fn Scene.pass_days(edit self, days: Int) {
  move_clock(days * day)
  @ann.log_in()
  @bo.log_in()
  @cy.log_in()
}

fn with_updates_booked(play: fn(edit Scene)) {
  with_club(scene => {
    expect scene.book(scene.updates, ["02-05", "02-12"]) == "booked"
    play(edit scene)
  })
}

// A handover's booking, like "booked: watch 02-05, perform 02-12".
fn describe_booking(handover: json.Node) -> Text {
  booking = handover.at("booking")
  status = booking.at("status").as_text() else return booking.json()
  sessions = booking.at("sessions").items().map(it => "{it.at("step").text()} {day_of(it)}")
  "{status}: {sessions.join(", ")}"
}

// Bo's booking of Updates.
fn Scene.booking(self) -> Text {
  describe_booking(json.parse(@handovers().json_at("handovers.1")).root())
}

const as_booked = "booked: watch 02-05, perform 02-12"

test "a successor or an officer books a handover, and that outlasts a crash" with scenarios {
  with_updates_booked(scene => {
    Scene { ann, bo, cy, updates, .. } = scene
    kill()
    start([])
    later = sessions_body([("03-05", ann), ("03-12", ann)])
    expect cy.put(booking_path(updates, bo), later).status() == 403
    expect cy.put(booking_path(updates, cy), later).status() == 404
    expect scene.booking() == as_booked
    expect scene.handovers().json_at("handovers.0.booking") == "null"

    replaced = ann.put(booking_path(updates, bo), later)
    expect replaced.text_at("booking.sessions.1.teacher") == ann.id
    expect scene.booking() == "booked: watch 03-05, perform 03-12"
  })
}

test "a booking is refused for the first rule that any session breaks" with scenarios {
  with_updates_booked(scene => {
    Scene { ann, bo, cy, updates, backups, .. } = scene
    saved = scene.handovers().body
    expect scene.book(updates, []) == "wrong_count"
    expect scene.book(updates, ["02-05"]) == "wrong_count"
    expect scene.book(updates, ["01-01", "02-05", "02-12"]) == "wrong_count"
    expect scene.book(updates, ["01-01", "02-12"]) == "in_the_past"
    expect scene.book(updates, ["02-04", "01-07"]) == "in_the_past"
    expect scene.book(updates, ["05-14", "06-10"]) == "not_a_duty_day"
    expect scene.book(updates, ["02-12", "02-05"]) == "too_soon"
    expect bo.book(updates, [("02-05", cy), ("02-05", cy)]) == "too_soon"
    expect bo.book(updates, [("02-05", cy), ("02-12", cy)]) == "not_qualified"
    expect bo.book(updates, [("05-14", ann), ("06-11", sign_up("zed"))]) == "not_qualified"
    expect scene.book(updates, ["05-07", "05-14"]) == "not_free"
    expect scene.book(updates, ["06-11", "06-18"]) == "not_free"
    expect scene.book(backups, ["02-05", "05-10"]) == "not_free"
    expect scene.book(backups, ["02-04", "02-05"]) == "double_booked"
    expect scene.handovers().body == saved

    expect scene.book(backups, ["01-08", "01-09"]) == "booked"
    expect bo.delete("{backups}/handovers/{bo.id}").status() == 204
    expect scene.book(backups, []) == "not_open"
  })
}

test "successors may share a teacher's day only for one duty" with scenarios {
  with_updates_booked(scene => {
    Scene { ann, cy, updates, backups, .. } = scene
    for duty in [backups, updates] { _ = ann.agree(duty, cy) }
    expect cy.book(backups, [("02-05", ann), ("02-12", ann)]) == "double_booked"
    expect cy.book(updates, [("02-05", ann), ("02-12", ann)]) == "booked"
  })
}

test "of two duties that are booked for one day at once, one is refused" with scenarios {
  with_club(scene => {
    answers = simulate(only: [], () => {
      tasks.map([scene.backups, scene.updates], duty => scene.book(duty, ["02-05", "02-12"]))
    })

    expect answers.sorted() == ["booked", "double_booked"]
  })
}

test "an overdue booking holds its days, and each confirmation uses up a session" with scenarios {
  with_updates_booked(scene => {
    scene.pass_days(28)
    expect scene.booking() == as_booked
    scene.pass_days(1)
    expect scene.booking() == "overdue: watch 02-05, perform 02-12"
    expect scene.book(scene.backups, ["02-11", "02-12"]) == "double_booked"

    watched = scene.ann.confirm(scene.updates, scene.bo, "watch", "2027-02-05")
    expect watched.text_at("booking.status") == "booked"
    expect scene.booking() == "booked: perform 02-12"

    scene.pass_days(6)
    done = scene.ann.confirm(scene.updates, scene.bo, "perform", "2027-02-12")
    expect done.text_at("status") == "done" and done.json_at("booking") == "null"
  })
}

test "a handover that's called off, by any means, loses its booking" with scenarios {
  means = each(0..4)
  with_updates_booked(scene => {
    Scene { ann, bo, updates, .. } = scene
    expect ann.agree(updates, bo).text_at("booking.status") == "booked"
    match means {
      0 => expect ann.delete("{updates}/handovers/{bo.id}").status() == 204
      1 => expect bo.delete("{updates}/assigned/{bo.id}").status() == 204
      2 => scene.set_profile(bo, leaving("2027-06-15"))
      else => scene.set_profile(ann, leaving("2029-06-15"))
    }

    expect scene.booking() == "null"
    scene.set_profile(bo, leaving("2030-06-15"))
    expect ann.agree(updates, bo).json_at("booking") == "null"
  })
}

test "a booking's days are freed when its duty or its successor is removed" with scenarios {
  is_the_duty = each(true, false)
  with_updates_booked(scene => {
    Scene { club, ann, bo, cy, updates, backups, .. } = scene
    removed = if is_the_duty { updates } else { "{club}/members/{bo.id}" }
    expect ann.delete(removed).status() == 204
    _ = ann.agree(backups, cy)
    expect cy.book(backups, [("02-05", ann), ("02-12", ann)]) == "booked"
  })
}

const as_lapsed = "lapsed: watch 02-05, perform 02-12"

fn with_exam(profile: Profile, on: Str) -> Profile {
  Profile { ..profile, exams: profile.exams + [period("2027-{on}", "2027-{on}")] }
}

test "a new exam lapses a booking for good, and frees its days" with scenarios {
  with_updates_booked(scene => {
    scene.set_profile(scene.ann, with_exam(anns_profile(), "02-11"))
    expect scene.booking() == as_booked
    scene.set_profile(scene.ann, with_exam(anns_profile(), "02-12"))
    expect scene.booking() == as_lapsed
    expect scene.book(scene.backups, ["02-04", "02-05"]) == "booked"

    scene.set_profile(scene.ann, anns_profile())
    kill()
    start([])
    expect scene.booking() == as_lapsed
    expect scene.book(scene.updates, ["02-12", "02-19"]) == "booked"
  })
}

test "a successor's exam, a teacher's leaving or a new schedule lapses a booking" with scenarios {
  change = each(0..3)
  with_updates_booked(scene => {
    Scene { ann, bo, updates, .. } = scene
    on_saturdays = json.encode(scene.updates_from("2027-01-02"))
    match change {
      0 => scene.set_profile(bo, with_exam(leaving("2029-06-15"), "02-05"))
      1 => scene.set_profile(ann, leaving("2027-02-11"))
      else => expect ann.put(updates, on_saturdays).status() == 200
    }

    expect scene.booking() == as_lapsed
  })
}

test "practice that's confirmed too late for the next session lapses a booking" with scenarios {
  with_updates_booked(scene => {
    scene.pass_days(35)
    expect scene.ann.confirm(scene.updates, scene.bo, "watch", "2027-02-12").status() == 201
    expect scene.booking() == "lapsed: perform 02-12"
  })
}

// Lists Updates again with Di as qualified too, and has her teach Bo's last session.
fn Scene.book_with_di(edit self) -> Person {
  di = @ann.recruit(@club, "di", leaving("2028-06-15"))
  expect @ann.delete(@updates).status() == 204
  @updates = @ann.add_duty(@club, @updates_from("2027-01-01"), [@ann, di])
  _ = @ann.agree(@updates, @bo)
  expect @bo.book(@updates, [("06-11", @ann), ("06-18", di)]) == "booked"
  di
}

test "a removed teacher is null in a lapsed booking, even if she joins again" with scenarios {
  had_lapsed = each(false, true)
  with_club(scene => {
    di = scene.book_with_di()
    Scene { club, ann, bo, updates, .. } = scene
    if had_lapsed { scene.set_profile(di, leaving("2027-06-17")) }
    expect ann.delete("{club}/members/{di.id}").status() == 204
    di.apply(club, leaving("2028-06-15"))
    expect ann.admit(club, di).status() == 204
    expect scene.booking() == "lapsed: watch 06-11, perform 06-18"
    expect scene.handovers().text_at("handovers.1.booking.sessions.0.teacher") == ann.id
    expect scene.handovers().json_at("handovers.1.booking.sessions.1.teacher") == "null"
    expect scene.agenda(bo)[1] == "06-18 perform lapsed: Updates, bo with null"
    expect scene.agenda(di).is_empty()

    expect ann.delete("{updates}/handovers/{bo.id}").status() == 204
    expect ann.agree(updates, bo).json_at("booking") == "null"
  })
}

test "an officer, the successor or one of its teachers deletes a booking" with scenarios {
  with_club(scene => {
    di = scene.book_with_di()
    Scene { ann, bo, cy, updates, .. } = scene
    path = booking_path(updates, bo)
    expect cy.delete(path).status() == 403
    for person in [di, bo, ann] {
      expect person.delete(path).status() == 204
      expect scene.booking() == "null" and bo.delete(path).status() == 404
      expect bo.book(updates, [("06-11", di), ("06-18", di)]) == "booked"
    }

    expect di.put(path, sessions_body([("02-05", di), ("02-12", di)])).status() == 403
    expect scene.book(updates, ["02-05", "02-12"]) == "booked"
    expect di.delete(path).status() == 403
  })
}

const last_chances = "unbooked on_time: 05-07 ann, 06-11 ann"

test "the plan shows a booking's days until it lapses, and it qualifies nobody" with scenarios {
  with_club(scene => {
    Scene { club, ann, updates, .. } = scene
    forecast = ann.get("{club}/forecast").body
    expect scene.planned("bo") == last_chances
    expect scene.book(updates, ["02-05", "02-12"]) == "booked"
    for _ in 0..2 {
      expect scene.planned("bo") == "booked on_time: 02-05 ann, 02-12 ann"
      plan = ann.get("{club}/plan")
      expect plan.text_at("flags.1.duty.name") == "Updates"
      expect plan.text_at("flags.1.risk") == "awaiting_practice"
      expect plan.text_at("flags.1.known_through") == "2027-06-15"
      expect ann.get("{club}/forecast").body == forecast
      kill()
      start([])
    }

    scene.set_profile(ann, with_exam(anns_profile(), "02-12"))
    expect scene.planned("bo") == last_chances
  })
}

test "the plan doesn't count on a day that passed unconfirmed" with scenarios {
  with_updates_booked(scene => {
    scene.pass_days(29)
    expect scene.planned("bo") == last_chances
    expect scene.ann.confirm(scene.updates, scene.bo, "watch", "2027-02-05").status() == 201
    expect scene.planned("bo") == "booked on_time: 02-12 ann"
  })
}

test "a successor teaches in the plan after his booked days, but can't be booked to"
    with scenarios {
  with_club(scene => {
    Scene { ann, bo, cy, updates, .. } = scene
    scene.set_profile(ann, Profile {
      ..anns_profile(),
      exams: [period("2027-03-01", "2027-06-04")],
    })

    cys_profile = Profile { ..leaving("2030-06-15"), exams: [period("2027-01-08", "2027-02-28")] }
    scene.set_profile(cy, cys_profile)
    _ = ann.agree(updates, cy)
    expect scene.planned("cy") == "unbooked late: 06-11 ann, 06-18 bo"

    expect scene.book(updates, ["02-05", "02-12"]) == "booked"
    expect scene.planned("cy") == "unbooked on_time: 06-04 bo, 06-11 ann"
    expect cy.book(updates, [("06-04", bo), ("06-11", ann)]) == "not_qualified"
  })
}

test "a booking that ends after the leaver has gone is late, and can leave a gap" with scenarios {
  with_club(scene => {
    _ = scene.book_with_di()
    Scene { club, ann, bo, updates, .. } = scene
    expect scene.planned("bo") == "booked late: 06-11 ann, 06-18 di"

    for_two = json.encode(Duty { ..scene.updates_from("2027-01-01"), people_needed: 2 })
    expect ann.put(updates, for_two).int_at("people_needed") == 2
    expect ann.get("{club}/plan").text_at("flags.0.risk") == "short"
    expect bo.delete(booking_path(updates, bo)).status() == 204
    expect ann.get("{club}/plan").text_at("flags.0.risk") == "awaiting_practice"
  })
}

fn Scene.expect_agendas(self, status: Str) {
  expected: List<Text> = [
    "02-05 watch {status}: Updates, bo with ann",
    "02-12 perform {status}: Updates, bo with ann",
  ]
  expect @agenda(@ann) == expected and @agenda(@bo) == expected and @agenda(@cy).is_empty()
}

test "an agenda has the sessions that one learns or teaches, in any status" with scenarios {
  with_updates_booked(scene => {
    expect sign_up("zed").get("{scene.club}/agenda").status() == 404
    scene.expect_agendas("booked")
    kill()
    start([])
    scene.expect_agendas("booked")
    scene.pass_days(29)
    scene.expect_agendas("overdue")
    scene.set_profile(scene.ann, with_exam(anns_profile(), "02-12"))
    scene.expect_agendas("lapsed")
  })
}

test "a teacher's agenda has only her own sessions of a booking" with scenarios {
  with_club(scene => {
    di = scene.book_with_di()
    expect scene.agenda(di) == ["06-18 perform booked: Updates, bo with di"]
  })
}

test "an agenda goes by day, then the duty's name, then the successor's" with scenarios {
  with_updates_booked(scene => {
    Scene { club, ann, cy, backups, .. } = scene
    scene.set_profile(scene.bo, with_exam(leaving("2029-06-15"), "02-05"))
    al = ann.recruit(club, "al", leaving("2030-06-15"))
    for person in [cy, al] {
      _ = ann.agree(backups, person)
      expect person.book(backups, [("02-05", ann), ("02-06", ann)]) == "booked"
    }

    expect scene.agenda(ann) == [
      "02-05 watch booked: Backups, al with ann",
      "02-05 watch booked: Backups, cy with ann",
      "02-05 watch lapsed: Updates, bo with ann",
      "02-06 perform booked: Backups, al with ann",
      "02-06 perform booked: Backups, cy with ann",
      "02-12 perform lapsed: Updates, bo with ann",
    ]
  })
}

// Returns the bookings of the reply's two lists, like "booked: watch 02-05, perform 02-12 / null".
fn Scene.book_all(self, finish_by: Str) -> Text {
  reply = @ann.post_bookings(@club, finish_by)
  expect reply.status() == 200
  lists = json.parse(reply.body)
  ["booked", "unbooked"]
    .map(name => lists.at(name).items().map(it => describe_booking(it)).join("; "))
    .join(" / ")
}

test "an officer books them all, and the rarer duty chooses first" with scenarios {
  with_club(scene => {
    expect scene.bo.post_bookings(scene.club, "2027-04-30").status() == 403
    expect scene.book_all("2027-04-30")
      == "booked: watch 04-23, perform 04-30; booked: watch 04-28, perform 04-29 / "
    expect scene.book_all("2027-04-30") == " / "
    expect scene.planned("bo") == "booked on_time: 04-23 ann, 04-30 ann"
  })
}

test "in booking them all, a name with a capital letter chooses first" with scenarios {
  on_friday(() => {
    scene = new_scene(leaving("2027-06-15"))
    Scene { club, ann, bo, .. } = scene
    for name in ["apt", "Zip"] {
      _ = ann.agree(ann.add_duty(club, scene.duty(name, "2026-12-04", :week), [ann]), bo)
    }

    expect scene.book_all("2027-04-30")
      == "booked: watch 04-23, perform 04-30; booked: watch 04-09, perform 04-16 / "
    expect scene.agenda(bo) == [
      "04-09 watch booked: apt, bo with ann",
      "04-16 perform booked: apt, bo with ann",
      "04-23 watch booked: Zip, bo with ann",
      "04-30 perform booked: Zip, bo with ann",
    ]
  })
}

test "booking them all keeps to the date, and to the leaver's last day" with scenarios {
  by_june = "booked: watch 05-07, perform 06-11; booked: watch 06-14, perform 06-15 / "
  (finish_by, expected) = each(
    ("2027-01-10", "booked: watch 01-09, perform 01-10 / null"),
    ("2027-12-31", by_june),
    ("9999-12-31", by_june),
    ("2027-01-07", " / null; null"),
    ("0001-01-01", " / null; null"),
  )
  with_club(scene => expect scene.book_all(finish_by) == expected)
}

test "booking them all replaces a lapsed booking if it can, and else leaves it" with scenarios {
  with_updates_booked(scene => {
    Scene { ann, updates, backups, .. } = scene
    scene.set_profile(ann, with_exam(anns_profile(), "02-12"))
    expect scene.book(backups, ["02-04", "02-05"]) == "booked"
    scene.set_profile(ann, anns_profile())
    expect scene.book_all("2027-01-10") == " / {as_lapsed}"
    expect scene.book_all("2027-04-30") == "booked: watch 04-23, perform 04-30 / "

    on_saturdays = json.encode(scene.updates_from("2027-01-02"))
    expect ann.put(updates, on_saturdays).status() == 200
    expect scene.booking() == "lapsed: watch 04-23, perform 04-30"
  })
}

test "booking them all leaves an overdue booking, and keeps off its days" with scenarios {
  with_updates_booked(scene => {
    scene.pass_days(29)
    expect scene.book_all("2027-02-12") == "booked: watch 02-10, perform 02-11 / "
    expect scene.booking() == "overdue: watch 02-05, perform 02-12"
  })
}

test "whatever fails, they're all booked or none is" with scenarios {
  with_club(scene => {
    reply = simulate(() => scene.ann.post_bookings(scene.club, "2027-04-30"))
    count = scene.agenda(scene.bo).size
    expect count == 4 or (count == 0 and reply.end is not :status(200))
  })
}
