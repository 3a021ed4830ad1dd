// What the planner's worked examples share: how they print a plan, and one club.
import time { Date }
import /src/club { Club }
import /src/duty { Duty, Headcount }
import /src/handover { Practice }
import /src/helpers { date, leaving, new_club, yearly_duty }
import /src/profile { Profile }
import ./dating { DatedHandover }
import ./flags { Flag }
import ./plan

pub const today = date("2027-01-08")

pub data Summary {
  // In order of successor, like "agreed ann to bo, on_time: perform 2027-04-10 ann".
  handovers: List<Text>,

  // The proposed ones again, in the order of the duties, like "backup: ann to bo".
  proposals: List<Text>,

  // Each has the last day that the duty is known if the plan is followed, and then its unfilled
  // places, like "backup short 2030-06-15, ann successors_taken".
  flags: List<Text>,
}

// Plans the club's handovers, and prints the plan.
pub fn summary(club: Club, days: Int = 365, from: Date = today) -> Summary {
  planned = plan.make(club, from, from.plus_days(days) else panic("it's in range"))
  Summary {
    handovers: planned.handovers.sorted_by(it => it.successor_id).map(describe_handover),
    proposals: planned.handovers
      .filter(it => it.standing is :proposed)
      .map(it => "{it.duty_id}: {people_in(it)}"),
    flags: planned.flags.map(describe_flag),
  }
}

fn people_in(handover: DatedHandover) -> Text {
  "{handover.replaces else "nobody"} to {handover.successor_id}"
}

fn describe_handover(handover: DatedHandover) -> Text {
  sessions = handover.sessions.map(it => " {it.step} {it.on} {it.teacher}")
  "{handover.standing.name} {people_in(handover)}, {handover.timing.name}:{sessions.join(",")}"
}

fn describe_flag(flag: Flag) -> Text {
  last_day = flag.known_through_if_planned.map(day => " {day}") else ""
  unfilled = flag.unfilled.map(place => ", {place.holder else "nobody"} {place.obstacle.name}")
  "{flag.duty_id} {flag.risk.name}{last_day}{unfilled.join("")}"
}

// Ann leaves this June. Bo, who is one of the others, is her agreed successor for the yearly
// renewal, and watched last April. The duty needs as many people as are qualified.
pub fn with_bo_to_perform(others: [(Str, Profile)], qualified: [Text] = ["ann"]) -> Club {
  var club = new_club([("ann", leaving("2027-06-15"))])
  for (name, profile) in others { club.admit(name, name, profile) }
  duty = Duty { ..yearly_duty(), people_needed: Headcount(qualified.size) }
  club.add_duty("renewal", duty, qualified)
  club.agree_handover("renewal", "bo", "ann", today)
  watch = Practice { step: :watch, on: date("2026-04-10"), confirmed_by: "ann" }
  club.confirm_practice("renewal", "bo", watch, today)
  club
}
