// How the forecast, the plan and the agenda name a member or a duty.
import /src/club { Club }
import /src/member { MemberId }

pub data Named { id: Text, name: Text }

pub fn person(club: Club, id: MemberId) -> Named { Named { id, name: club.members[id].name } }

pub data DutyName { id: Text, name: Text, system: Text }

pub fn duty_name(club: Club, id: Str) -> DutyName {
  duty = club.duties[id]
  DutyName { id, name: duty.name, system: club.systems[duty.system_id].name }
}
