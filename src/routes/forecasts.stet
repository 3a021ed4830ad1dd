// When each of a club's systems and duties will be lost, if no handover is done.
import json { Json }
import time { Date }
import server/http { Request, SignedIn }
import server/verbs { Verbs }
import /src/access
import /src/club { Club }
import /src/planning/forecast { Cover, urgency }
import /src/state { database }
import ./names { Named, person }

pub fn add_routes(edit router: http.Router<Text>) {
  router.read("GET /clubs/:club_id/forecast", show_forecast)
}

data DutyForecast {
  id: Text,
  name: Text,
  people_needed: Int,
  capable: List<Named>,
  covered_through: Date?,
  known_through: Date?,
}

DutyForecast is Json { writes_null = true }

// A system can be maintained until the first of its duties is lost.
data SystemForecast { id: Text, name: Text, known_through: Date?, duties: List<DutyForecast> }
SystemForecast is Json { writes_null = true }

data Forecast is Json { today: Date, systems: List<SystemForecast> }

fn show_forecast(caller: SignedIn<Text>, request: Request, club_id: Str) -> Forecast {
  today = time.date(Clock.now())
  database.read(request, state => {
    forecast_view(access.club_for(state, caller, club_id), today)
  })
}

fn forecast_view(club: Club, today: Date) -> Forecast {
  claim every system in result.systems { system.is_exact(club, today) }
  claim every _, duty in club.duties { result.systems.any(system => system.id == duty.system_id) }

  var systems = club.systems.filter_map((id, _) => system_forecast(club, id, today))
  systems.sort_by(system => urgency(system.known_through))
  Forecast { today, systems }
}

// It's known on just those days when someone can do each of its duties, which are all listed.
spec fn SystemForecast.is_exact(self, club: Club, today: Date) -> Bool {
  (every day: Date {
    if day >= today {
      (@known_through is some(last) and day <= last) == is_maintained(club, @id, day)
    }
  })
    and (every listed in @duties { listed.is_exact(club, today) })
    and every id, duty in club.duties {
      if duty.system_id == @id { @duties.any(listed => listed.id == id) }
    }
}

spec fn is_maintained(club: Club, system_id: Str, day: Date) -> Bool {
  every id, duty in club.duties {
    if duty.system_id == system_id { forecast.capable_on(club, id, day) >= 1 }
  }
}

spec fn DutyForecast.is_exact(self, club: Club, today: Date) -> Bool {
  Cover { covered_through: @covered_through, known_through: @known_through }.is_exact(
    club, @id, today,
  )
}

// Returns none for a system with no duties, which has nothing to lose.
fn system_forecast(club: Club, system_id: Str, today: Date) -> SystemForecast? {
  claim if result is some(system) {
    system.id == system_id and system.is_exact(club, today)
  } else {
    every _, duty in club.duties { duty.system_id != system_id }
  }

  var duties = club.duties.filter_map((id, duty) => {
    if duty.system_id == system_id { duty_forecast(club, id, today) } else { none }
  })

  duties.sort_by(duty => urgency(duty.known_through))
  known_through = (try duties.first()).known_through

  // The list has just this system's duties, and none of them is lost before the first.
  prove every listed in duties {
    listed.is_exact(club, today) and club.duties.get(listed.id)?.system_id == system_id
  }

  prove every id, duty in club.duties {
    if duty.system_id == system_id { duties.any(listed => listed.id == id) }
  }

  prove every listed in duties { urgency(known_through) <= urgency(listed.known_through) }

  SystemForecast { id: system_id, name: club.systems[system_id].name, known_through, duties }
}

fn duty_forecast(club: Club, id: Str, today: Date) -> DutyForecast {
  claim result.id == id and result.is_exact(club, today)

  duty = club.duties[id]
  cover = forecast.cover(club, id, today)
  DutyForecast {
    id,
    name: duty.name,
    people_needed: duty.people_needed,
    capable: club.members_who(member => member.is_capable(id, today)).map(who => person(club, who)),
    covered_through: cover.covered_through,
    known_through: cover.known_through,
  }
}
