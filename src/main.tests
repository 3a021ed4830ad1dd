// These tests run the real server on a simulated network, disk and clock. Each begins on Monday
// 2027-03-01.
import json
import tasks
import server/access_test { Customer }
import server/request_search
import server/scenarios { anonymous, day, kill, start, wait }
import server/two_worlds
import ./duty { Duty }
import ./helpers { duty_from, in_exams, leaving, weekly_duty, yearly_duty }
import ./people { booking_path, handover_path, new_duty_body, Person, sessions_body, sign_up }
import ./profile { Profile }

fn with_server(scenario: fn()) { scenarios.run(main, scenario) }

const each_april = yearly_duty(window_days: 5)
const each_monday = weekly_duty()

// Lists a duty in a system of its own, with only this officer qualified. Returns its path.
fn Person.add_own_duty(self, club: Str, duty: Duty) -> Text {
  @add_duty(club, Duty { ..duty, system_id: @add_system(club) }, [self])
}

test "a club survives a crash, and only its members see it" with scenarios {
  with_server(() => {
    ann = sign_up("ann")
    club = ann.found_club()
    kill()
    start([])
    expect ann.get(club).text_at("members.0.role") == "officer"
    expect sign_up("bo").get(club).status() == 404
    expect anonymous().get(club).status() == 401
  })
}

test "logging out ends only that session, and the health check needs none" with scenarios {
  with_server(() => {
    first = sign_up("ann")
    club = first.found_club()
    var second = copy first
    second.log_in()
    expect first.post("/logout", "").status() == 204
    expect first.get(club).status() == 401 and second.get(club).status() == 200
    expect anonymous().get("/healthz").status() == 200
  })
}

test "a member states their skills, exams, limit and leaving date" with scenarios {
  with_server(() => {
    ann = sign_up("ann")
    club = ann.found_club()
    profile = `{"leaves_on":"2028-06-15","duty_limit":2,"skills":["dns"],`
      + `"exams":[{"from":"2027-05-01","through":"2027-05-09"}]}`
    expect ann.put("{club}/profile", profile).status() == 200

    for (good, bad) in [("2028", "2099"), ("05-09", "04-30"), ("06-15", "02-30"), (":2,", ":-1,")] {
      expect ann.put("{club}/profile", profile.replace(good, bad)).status() == 400
    }

    expect ann.get(club).json_at("members.0.profile") == profile
  })
}

test "an applicant is a member only once an officer admits them" with scenarios {
  with_server(() => {
    ann = sign_up("ann")
    club = ann.found_club()
    bo = ann.recruit(club, "bo", leaving("2029-06-15"))
    cy = sign_up("cy")
    cy.apply(club, leaving("2030-06-15"))
    expect cy.get(club).status() == 404
    expect cy.admit(club, cy).status() == 404
    expect bo.admit(club, cy).status() == 403
    expect ann.get("{club}/applications").text_at("applications.0.name") == "cy"

    expect ann.admit(club, cy).status() == 204
    expect cy.get(club).text_at("members.2.profile.leaves_on") == "2030-06-15"
    expect cy.get("/clubs").text_at("clubs.0.name") == "ann club"
    expect cy.put("{club}/application", json.encode(leaving("2030-06-15"))).status() == 409
  })
}

test "an application that was withdrawn or declined can't be admitted" with scenarios {
  with_server(() => {
    (ann, bo) = (sign_up("ann"), sign_up("bo"))
    club = ann.found_club()
    bo.apply(club, leaving("2029-06-15"))
    expect bo.delete("{club}/applications/{bo.id}").status() == 204
    expect ann.admit(club, bo).status() == 404

    bo.apply(club, leaving("2029-06-15"))
    expect ann.delete("{club}/applications/{bo.id}").status() == 204
    expect ann.admit(club, bo).status() == 404
  })
}

test "only an officer appoints or removes others, and a member may leave" with scenarios {
  with_server(() => {
    ann = sign_up("ann")
    club = ann.found_club()
    bo = ann.recruit(club, "bo", leaving("2029-06-15"))
    cy = ann.recruit(club, "cy", leaving("2029-06-15"))
    expect bo.set_role(club, bo, "officer").status() == 403
    expect bo.delete("{club}/members/{cy.id}").status() == 403
    expect bo.delete(club).status() == 403

    expect bo.delete("{club}/members/{bo.id}").status() == 204
    expect ann.delete("{club}/members/{cy.id}").status() == 204
    expect bo.get(club).status() == 404 and cy.get(club).status() == 404
  })
}

test "when both officers step down at once, one is refused" with scenarios {
  with_server(() => {
    ann = sign_up("ann")
    club = ann.found_club()
    bo = ann.recruit(club, "bo", leaving("2029-06-15"))
    expect ann.set_role(club, bo, "officer").status() == 204
    statuses = simulate(only: [], () => tasks.map([ann, bo], officer => {
      officer.set_role(club, officer, "member").status()
    }))

    expect statuses.has(204) and statuses.has(409)
  })
}

test "an account is deleted with its applications, once it's in no club" with scenarios {
  with_server(() => {
    (ann, bo) = (sign_up("ann"), sign_up("bo"))
    club = ann.found_club()
    bo.apply(club, leaving("2029-06-15"))
    expect bo.delete("/me").status() == 204
    expect ann.get("{club}/applications").int_at("applications.size") == 0

    expect ann.delete("/me").text_at("error") == "still_a_member"
    expect ann.delete(club).status() == 204
    wait(day)
    expect ann.delete("/me").status() == 403
    expect ann.client.call("DELETE", "/me", `{"password":"ann password"}`).status() == 204
  })
}

// A duty as a caller would write it, with only the fields that it has to have.
fn plain_duty(system_id: Str, schedule: Str) -> json.Writer {
  json.object().put("system_id", system_id).put("name", "Renew").raw("schedule", schedule)
}

test "officers list, edit and remove systems and duties" with scenarios {
  with_server(() => {
    ann = sign_up("ann")
    club = ann.found_club()
    system_id = ann.add_system(club)
    yearly = `{"every":"year","first_on":"2026-04-10","window_days":5}`
    added =
      ann.post("{club}/duties", plain_duty(system_id, yearly).texts("qualified", [ann.id]).finish())
    listed = ann.get("{club}/duties")
    expect listed.json_at("duties.0.schedule") == yearly
    expect listed.text_at("duties.0.qualified.0") == ann.id
    expect listed.text_at("duties.0.system_id") == system_id
    expect listed.int_at("duties.0.people_needed") == 1
    expect listed.json_at("duties.0.practice") == `{"watches":1,"performs":1}`

    (system, duty) = ("{club}/systems/{system_id}", "{club}/duties/{added.text_at("id")}")
    expect ann.put(system, `{"name":"Wiki"}`).status() == 200
    expect ann.get("{club}/systems").text_at("systems.0.name") == "Wiki"

    weekly = `{"every":"week","first_on":"2027-01-04"}`
    edited = ann.put(duty, plain_duty(system_id, weekly).finish())
    expect edited.text_at("schedule.every") == "week" and edited.int_at("schedule.window_days") == 1
    expect ann.put(duty, plain_duty("nothing", weekly).finish()).status() == 404
    expect ann.put(duty, plain_duty(system_id, yearly.replace(":5", ":366")).finish()).status()
      == 400

    expect ann.delete(system).text_at("error") == "has_duties"
    expect ann.delete(duty).status() == 204 and ann.delete(system).status() == 204
    expect ann.get("{club}/duties").int_at("duties.size") == 0
  })
}

test "of several duties assigned at once, only as many as the limit are" with scenarios {
  with_server(() => {
    ann = sign_up("ann")
    club = ann.found_club()
    expect ann.set_profile(club, leaving("2027-06-15", duty_limit: 2)).status() == 200
    duties = List.filled_by(3, _ => ann.add_own_duty(club, each_monday))
    statuses = simulate(only: [], () => tasks.map(duties, duty => ann.assign(duty, ann).status()))
    expect statuses.sorted() == [200, 200, 409]
  })
}

test "a member may drop their own duty, but not another's" with scenarios {
  with_server(() => {
    ann = sign_up("ann")
    club = ann.found_club()
    bo = ann.recruit(club, "bo", leaving("2029-06-15"))
    duty = ann.add_own_duty(club, each_monday)
    expect bo.assign(duty, ann).status() == 403 and ann.assign(duty, ann).status() == 200
    _ = ann.agree(duty, bo)
    expect bo.delete("{duty}/assigned/{ann.id}").status() == 403
    expect bo.delete("{duty}/assigned/{bo.id}").status() == 204
  })
}

test "a limit can be lowered only once a duty is dropped" with scenarios {
  with_server(() => {
    ann = sign_up("ann")
    club = ann.found_club()
    bo = ann.recruit(club, "bo", leaving("2029-06-15"))
    duty = ann.add_own_duty(club, each_monday)
    expect ann.assign(duty, bo).text_at("error") == "not_capable"

    no_duties = leaving("2027-06-15", duty_limit: 0)
    expect ann.assign(duty, ann).int_at("assigned.size") == 1
    expect ann.set_profile(club, no_duties).text_at("error") == "over_limit"
    expect ann.delete("{duty}/assigned/{ann.id}").status() == 204
    expect ann.set_profile(club, no_duties).status() == 200
    expect ann.get("{club}/duties").int_at("duties.0.qualified.size") == 1
  })
}

test "an officer agrees a handover, and its successor may call it off" with scenarios {
  with_server(() => {
    ann = sign_up("ann")
    club = ann.found_club()
    bo = ann.recruit(club, "bo", leaving("2029-06-15"))
    cy = ann.recruit(club, "cy", leaving("2029-06-15"))
    duty = ann.add_own_duty(club, each_monday)
    _ = ann.agree(duty, bo)
    expect cy.delete(handover_path(duty, bo)).status() == 403
    expect bo.delete(handover_path(duty, bo)).status() == 204
    expect cy.get("{club}/handovers").text_at("handovers.0.status") == "called_off"
  })
}

test "a qualified member who isn't an officer may finish a handover, or undo one by staying"
    with scenarios {
  with_server(() => {
    ann = sign_up("ann")
    club = ann.found_club()
    bo = ann.recruit(club, "bo", leaving("2029-06-15"))
    duty = ann.add_own_duty(club, each_monday)
    for it in [duty, ann.add_own_duty(club, each_monday)] { _ = ann.agree(it, bo) }
    expect ann.set_role(club, bo, "officer").status() == 204
    expect ann.set_role(club, ann, "member").status() == 204

    expect ann.confirm(duty, bo, "watch", "2027-02-22").status() == 201
    expect ann.confirm(duty, bo, "perform", "2027-03-08").text_at("error") == "in_the_future"
    expect ann.confirm(duty, bo, "perform", "2027-03-01").text_at("status") == "done"
    expect ann.set_profile(club, leaving("2029-06-15")).status() == 200
    expect ann.get("{club}/handovers").text_at("handovers.1.status") == "called_off"
  })
}

test "a beginner can't vouch for practice from before he was qualified" with scenarios {
  with_server(() => {
    ann = sign_up("ann")
    club = ann.found_club()
    bo = ann.recruit(club, "bo", leaving("2028-06-15"))
    cy = ann.recruit(club, "cy", leaving("2030-06-15"))
    duty = ann.add_own_duty(club, duty_from("2025-04-10", :day))
    _ = ann.agree(duty, bo)
    expect ann.confirm(duty, bo, "watch", "2027-01-05").status() == 201
    expect ann.confirm(duty, bo, "perform", "2027-01-06").status() == 201
    _ = ann.agree(duty, cy, leaver: bo)

    saved = ann.get("{club}/handovers").body
    for on in ["2026-12-09", "2027-01-06"] {
      refused = bo.confirm(duty, cy, "watch", on)
      expect refused.status() == 403 and refused.text_at("error") == "not_capable"
    }

    expect ann.get("{club}/handovers").body == saved
    expect ann.confirm(duty, cy, "watch", "2026-12-09").status() == 201
    finished = bo.confirm(duty, cy, "perform", "2027-01-07")
    expect finished.status() == 201 and finished.text_at("status") == "done"
  })
}

test "one practice that's confirmed twice at once counts once" with scenarios {
  with_server(() => {
    ann = sign_up("ann")
    club = ann.found_club()
    bo = ann.recruit(club, "bo", leaving("2029-06-15"))
    duty = ann.add_own_duty(club, each_monday)
    _ = ann.agree(duty, bo)
    statuses = simulate(
      only: [],
      () => tasks.map(
        [ann, ann, bo],
        caller => caller.confirm(duty, bo, "watch", "2027-03-01").status(),
      ),
    )
    expect statuses.sorted() == [201, 403, 409]
    expect bo.get("{club}/handovers").int_at("handovers.0.practice.size") == 1
  })
}

test "whatever fails, a confirmation is kept whole or not at all, and can be retried"
    with scenarios {
  with_server(() => {
    ann = sign_up("ann")
    club = ann.found_club()
    bo = ann.recruit(club, "bo", leaving("2029-06-15"))
    duty = ann.add_own_duty(club, each_monday)
    expect ann.assign(duty, ann).status() == 200
    _ = ann.agree(duty, bo)
    expect ann.confirm(duty, bo, "watch", "2027-02-22").status() == 201

    retrying = Person { ..ann, client: ann.client.with_header("idempotency-key", "perform") }
    reply = simulate(() => retrying.confirm(duty, bo, "perform", "2027-03-01"))
    saved = ann.get("{club}/duties")
    sizes = (saved.int_at("duties.0.qualified.size"), saved.int_at("duties.0.assigned.size"))
    expect sizes == (2, 1) or (sizes == (1, 2) and reply.end is not :status(201))

    expect retrying.confirm(duty, bo, "perform", "2027-03-01").text_at("status") == "done"
  })
}

test "the forecast moves only when a handover is done" with scenarios {
  with_server(() => {
    ann = sign_up("ann")
    club = ann.found_club()
    bo = ann.recruit(club, "bo", leaving("2029-06-15"))
    duty = ann.add_own_duty(club, each_monday)
    _ = ann.agree(duty, bo)
    expect ann.confirm(duty, bo, "watch", "2027-02-22").status() == 201
    expect bo.get("{club}/forecast").text_at("systems.0.known_through") == "2027-06-15"

    expect ann.confirm(duty, bo, "perform", "2027-03-01").status() == 201
    done = bo.get("{club}/forecast")
    expect done.text_at("systems.0.known_through") == "2029-06-15"
    expect done.text_at("systems.0.duties.0.capable.1.name") == "bo"

    // One duty that nobody can do is enough to lose the system.
    _ = ann.add_duty(club, Duty { ..each_april, system_id: done.text_at("systems.0.id") }, [])
    expect bo.get("{club}/forecast").json_at("systems.0.known_through") == "null"
  })
}

test "a system's date is that of its first lost duty, and the soonest system comes first"
    with scenarios {
  with_server(() => {
    ann = sign_up("ann")
    club = ann.found_club()
    bo = ann.recruit(club, "bo", leaving("2029-06-15"))
    cy = ann.recruit(club, "cy", leaving("2028-06-15"))
    (wiki, mail) = (ann.add_system(club), ann.add_system(club))
    _ = ann.add_system(club)
    for (system_id, keeper) in [(wiki, bo), (mail, bo), (mail, cy), (mail, bo)] {
      _ = ann.add_duty(club, Duty { ..each_monday, system_id }, [keeper])
    }

    reply = ann.get("{club}/forecast")
    expect reply.int_at("systems.size") == 2 and reply.text_at("systems.0.id") == mail
    expect reply.text_at("systems.0.known_through") == "2028-06-15"
    expect reply.text_at("systems.1.known_through") == "2029-06-15"
  })
}

test "a club follows its plan, and the flag goes once the practice is confirmed" with scenarios {
  with_server(() => {
    ann = sign_up("ann")
    club = ann.found_club()
    bo = ann.recruit(club, "bo", in_exams("2029-06-15", "2027-03-16", "2027-06-30"))
    duty = ann.add_own_duty(club, each_monday)
    _ = ann.add_own_duty(club, each_april)

    proposed = ann.get("{club}/plan")
    expect proposed.text_at("handovers.0.standing") == "proposed"
    expect proposed.text_at("handovers.0.successor.id") == bo.id
    expect proposed.text_at("flags.0.risk") == "about_to_be_lost"
    expect proposed.text_at("flags.0.unfilled.0.reason") == "too_few_chances"
    expect proposed.text_at("flags.1.risk") == "awaiting_practice"
    expect ann.get("{club}/plan?days=1").int_at("flags.size") == 1
    expect ann.get("{club}/plan?days=-1").status() == 400

    _ = ann.agree(duty, bo)
    for (step, on) in [("watch", "2027-03-08"), ("perform", "2027-03-15")] {
      next = ann.get("{club}/plan")
      expect next.text_at("handovers.0.standing") == "agreed"
      expect next.text_at("handovers.0.sessions.0.on") == on
      wait(7 * day)
      expect ann.confirm(duty, bo, step, on).status() == 201
    }

    done = ann.get("{club}/plan")
    expect done.int_at("handovers.size") == 0 and done.int_at("flags.size") == 1
  })
}

test "the plan and the forecast put each person and date in its own field" with scenarios {
  with_server(() => {
    ann = sign_up("ann")
    club = ann.found_club()
    bo = ann.recruit(club, "bo", leaving("2030-06-15"))
    cy = ann.recruit(club, "cy", leaving("2029-06-15"))
    duty = Duty { ..each_april, system_id: ann.add_system(club), people_needed: 2 }
    _ = ann.add_duty(club, duty, [ann, cy])

    plan = ann.get("{club}/plan")
    for (field, expected) in [
      ("until", "2028-02-29"),
      ("handovers.0.duty.system", "ann mail"),
      ("handovers.0.replaces.name", "ann"),
      ("handovers.0.timing", "late"),
      ("handovers.0.sessions.1.step", "perform"),
      ("handovers.0.sessions.1.on", "2028-04-10"),
      ("handovers.0.sessions.1.teacher.name", "cy"),
      ("flags.0.risk", "short"),
      ("flags.0.covered_through", "2027-06-15"),
      ("flags.0.known_through", "2029-06-15"),
      ("flags.0.known_through_if_planned", "2030-06-15"),
    ] {
      expect plan.text_at(field) == expected
    }

    expect plan.text_at("handovers.0.successor.id") == bo.id
    expect ann.get("{club}/forecast").text_at("systems.0.duties.0.covered_through") == "2027-06-15"
  })
}

test "the plan names an agreed successor as a leaver, and then as the next one's teacher"
    with scenarios {
  with_server(() => {
    ann = sign_up("ann")
    club = ann.found_club()
    bo = ann.recruit(club, "bo", leaving("2028-06-15"))
    duty = ann.add_own_duty(club, each_april)
    _ = ann.agree(duty, bo)
    expect ann.confirm(duty, bo, "watch", "2026-04-10").status() == 201
    alone = ann.get("{club}/plan")
    expect alone.text_at("flags.0.risk") == "about_to_be_lost"
    expect alone.text_at("flags.0.unfilled.0.leaver.name") == "bo"

    cy = ann.recruit(club, "cy", leaving("2030-06-15"))
    proposed = ann.get("{club}/plan")
    expect proposed.text_at("handovers.0.successor.name") == "cy"
    expect proposed.text_at("handovers.0.replaces.name") == "ann"
    expect proposed.text_at("handovers.0.sessions.1.teacher.name") == "bo"
    expect proposed.text_at("flags.0.risk") == "awaiting_practice"

    _ = ann.agree(duty, cy)
    expect ann.get("{club}/plan").body == proposed.body.replace("proposed", "agreed")
    expect ann.get("{club}/forecast").text_at("systems.0.known_through") == "2027-06-15"
  })
}

// two_worlds would try so many mixes of this route's four inputs that it passed a million requests,
// and the simulator's limits. So `try_officers_writes` sends it instead, in both worlds.
const taking_back = "DELETE /clubs/:club_id/duties/:duty_id/handovers/:successor_id/practice/:on"

// These two try each id in the scene in every input of every route, so their scenes are kept small.
test "an applicant can't tell what a club's members have stated" with scenarios {
  set_time_limit(5m)
  two_worlds.run(
    with_server,
    worlds => {
      (ann, cy) = (sign_up("ann"), sign_up("cy"))
      club = ann.found_club()
      cy.apply(club, leaving("2029-06-15"))
      secret = Profile { ..leaving("2027-05-01"), skills: ["lockpicking"] }
      _ = worlds.secretly(
        owner: ann.client,
        outsiders: [cy.client],
        () => ann.set_profile(club, secret),
      )
      try_officers_writes(cy, club, ann, 404)
    },
    except: [taking_back],
  )
}

test "a member who isn't an officer can't tell that someone has applied" with scenarios {
  set_time_limit(5m)
  two_worlds.run(
    with_server,
    worlds => {
      (ann, cy) = (sign_up("ann"), sign_up("cy"))
      club = ann.found_club()
      bo = ann.recruit(club, "bo", leaving("2029-06-15"))
      secret = json.encode(leaving("2030-06-15"))
      applied = worlds.secretly(owner: ann.client, outsiders: [bo.client], () => {
        cy.put("{club}/application", secret)
      })

      expect applied.text_at("id") == cy.id
      try_officers_writes(bo, club, cy, 403)
    },
    except: [taking_back],
  )
}

// two_worlds can't make these requests up. Each has the target's id wherever one goes.
fn try_officers_writes(caller: Person, club: Str, target: Person, status: Int) {
  (details, duty) = (Duty { ..each_monday, system_id: target.id }, "{club}/duties/{target.id}")
  expect caller.post("{club}/duties", new_duty_body(details, [target])).status() == status
  expect caller.put(duty, json.encode(details)).status() == status
  expect caller.delete("{club}/members/{target.id}").status() == status
  expect caller.delete_practice(duty, target, "2027-02-22").status() == status
}

// The next two tests find each route by themselves, and start from this club.
fn set_up_customer(name: Str) -> Customer {
  officer = sign_up(name)
  club = officer.found_club()
  expect officer.set_profile(club, leaving("2027-06-16")).status() == 200

  member = officer.recruit(club, "{name}-member", leaving("2029-06-15"))
  expect officer.set_role(club, member, "member").status() == 204

  spare = officer.recruit(club, "{name}-spare", leaving("2029-06-15"))
  expect officer.set_role(club, spare, "officer").status() == 204
  expect sign_up("{name}-visitor").delete("/me").status() == 204
  sign_up("{name}-applicant").apply(club, leaving("2029-06-15"))

  duty = officer.add_own_duty(club, each_monday)
  expect officer.assign(duty, officer).status() == 200
  _ = officer.agree(duty, member)
  expect officer.confirm(duty, member, "watch", "2027-02-22").status() == 201
  expect officer.confirm(duty, member, "perform", "2027-03-01").status() == 201
  expect officer.delete_practice(duty, member, "2027-03-01").status() == 200
  expect officer.post_bookings(club, "2027-04-30").int_at("booked.size") == 1
  expect officer.put(booking_path(duty, member), sessions_body([("03-08", officer)])).status()
    == 200
  _ = officer.add_system(club)

  Customer {
    people: [officer.client, member.client],
    leavers: [
      (spare.client, officer.client.new_request("DELETE", "{club}/members/{spare.id}", "")),
    ],
    refused: [
      (member.client, "GET POST DELETE /clubs/:club_id/applications/*"),
      (member.client, "POST PUT DELETE /clubs/:club_id/systems/*"),
      (member.client, "POST PUT DELETE /clubs/:club_id/duties/*"),
    ],
  }
}

test "each route keeps clubs apart" with scenarios {
  set_time_limit(5m)

  // Applying is open to any outsider and to no member, so scenes above test it instead.
  access_test.run(with_server, set_up_customer, [:untested("PUT /clubs/:club_id/application")])
}

test "no sequence of requests breaks a rule" (seed: request_search.Seed) with scenarios {
  set_time_limit(5m)
  request_search.run(with_server, seed, set_up_customer)
}
