// Booking days for the practice of agreed handovers.
import json { Json }
import time { Date }
import server/http { Request, Response, SignedIn }
import server/verbs { Verbs }
import /src/access
import /src/booking { BookedSession, HandoverId }
import /src/member { MemberId }
import ./handovers { handover_view }

pub fn add_routes(edit router: http.Router<Text>) {
  router.write("PUT /clubs/:club_id/duties/:duty_id/handovers/:successor_id/booking", book)
  router.write("DELETE /clubs/:club_id/duties/:duty_id/handovers/:successor_id/booking", delete)
}

data NewSession { on: Date, teacher: MemberId }
data NewBooking is Json { sessions: List<NewSession> }

fn book(
  caller: SignedIn<Text>,
  request: Request,
  club_id: Str,
  duty_id: Str,
  successor_id: Str,
  new: NewBooking,
) -> Response {
  sessions = new.sessions.map(it => BookedSession { on: it.on, teacher: it.teacher })
  access.change_club(caller, request, club_id, (club, tx) => {
    access.permit(club, tx.user_id, :officers_or(successor_id))
    today = time.date(tx.now)
    club.book(Map.of_pairs([(HandoverId { duty_id, successor_id }, sessions)]), today)
    http.json_of(200, handover_view(club, duty_id, successor_id, today))
  })
}

fn delete(
  caller: SignedIn<Text>,
  request: Request,
  club_id: Str,
  duty_id: Str,
  successor_id: Str,
) -> Response {
  access.change_club(caller, request, club_id, (club, tx) => {
    access.permit_deleting_booking(club, tx.user_id, duty_id, successor_id)
    club.delete_booking(duty_id, successor_id)
    http.empty(204)
  })
}
