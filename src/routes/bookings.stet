// Booking days for the practice of agreed handovers.
import json { Json }
import time { Date }
import server/http { Request, Response, SignedIn }
import server/verbs { Verbs }
import /src/access
import /src/booking { BookedSession, HandoverId }
import /src/club { Club }
import /src/history
import /src/member { MemberId }
import /src/planning/diary
import ./handovers { handover_view, HandoverView }

pub fn add_routes(edit router: http.Router<Text>) {
  router.write("PUT /clubs/:club_id/duties/:duty_id/handovers/:successor_id/booking", book)
  router.write("DELETE /clubs/:club_id/duties/:duty_id/handovers/:successor_id/booking", delete)

  // The largest club's can take longer than a change is usually given.
  router.with(http.Options { cpu: 10s }, group => {
    group.write("POST /clubs/:club_id/bookings", book_all)
  })
}

data NewSession { on: Date, teacher: MemberId }
data NewBooking is Json { sessions: List<NewSession> }

fn book(
  caller: SignedIn<Text>,
  request: Request,
  club_id: Str,
  duty_id: Str,
  successor_id: Str,
  new: NewBooking,
) -> Response {
  sessions = new.sessions.map(it => BookedSession { on: it.on, teacher: it.teacher })
  access.change_club(caller, request, club_id, (club, tx) => {
    access.permit(club, tx.user_id, :officers_or(successor_id))
    today = time.date(tx.now)
    club.book(Map.of_pairs([(HandoverId { duty_id, successor_id }, sessions)]), today)
    http.json_of(200, handover_view(club, duty_id, successor_id, today))
  })
}

fn delete(
  caller: SignedIn<Text>,
  request: Request,
  club_id: Str,
  duty_id: Str,
  successor_id: Str,
) -> Response {
  access.change_club(caller, request, club_id, (club, tx) => {
    access.permit_deleting_booking(club, tx.user_id, duty_id, successor_id)
    club.delete_booking(duty_id, successor_id)
    http.empty(204)
  })
}

data Deadline is Json { finish_by: Date }
data Outcome is Json { booked: List<HandoverView>, unbooked: List<HandoverView> }

fn book_all(
  caller: SignedIn<Text>,
  request: Request,
  club_id: Str,
  deadline: Deadline,
) -> Response {
  access.change_club(caller, request, club_id, (club, tx) => {
    access.permit(club, tx.user_id, :officers)
    http.json_of(200, book_waiting(edit club, time.date(tx.now), deadline.finish_by))
  })
}

// The proof of `State.rules` needs these claims, and is swamped by the search for days.
fn book_waiting(edit club: Club, today: Date, finish_by: Date) -> Outcome {
  claim history.keeps_records(old club, club) and history.admits_nobody(old club, club)
  claim every user_id: Text { history.is_own_word(old club, club, user_id, today) }

  waiting = diary.waiting(club)
  chosen = diary.choose_sessions(club, waiting, today, finish_by)
  club.book(chosen, today)

  var outcome = Outcome { booked: [], unbooked: [] }
  for id in waiting {
    view = handover_view(club, id.duty_id, id.successor_id, today)
    if chosen.has(id) { outcome.booked.push(view) } else { outcome.unbooked.push(view) }
  }

  outcome
}
