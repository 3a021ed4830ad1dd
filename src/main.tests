// These tests run the real server on a simulated network, disk and clock. Each begins on Monday
// 2027-03-01.
import server/access_test { Customer }
import server/request_search
import server/scenarios { TestClient, anonymous, as_user, kill, start }

fn with_server(scenario: fn()) { scenarios.run(main, scenario) }

fn sign_up(name: Str) -> TestClient {
  as_user(name).with_login(anonymous().post("/join", "name={name}&password={name}+password", :form))
}

// Returns the new club's path.
fn found_club(founder: TestClient) -> Text {
  reply = founder.post("/clubs", "\{\"name\":\"{founder.name} club\"}")
  "/clubs/{reply.text_at("id")}"
}

test "a club survives a crash, and only its members see it" with scenarios {
  with_server(() => {
    ann = sign_up("ann")
    club = found_club(ann)
    kill()
    start([])
    expect ann.get(club).text_at("members.0.role") == "officer"
    expect sign_up("bo").get(club).status() == 404
    expect anonymous().get(club).status() == 401
  })
}

// The next two tests find each route by themselves, and start from this club.
fn set_up_customer(name: Str) -> Customer {
  officer = sign_up(name)
  _ = found_club(officer)
  Customer { people: [officer] }
}

test "each route keeps clubs apart" with scenarios {
  set_time_limit(5m)
  access_test.run(with_server, set_up_customer)
}

test "no sequence of requests breaks a rule" (seed: request_search.Seed) with scenarios {
  request_search.run(with_server, seed, set_up_customer)
}
