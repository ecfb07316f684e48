// All that a worksheet's screen shows of a floor, worked out once for each change. A list's small
// pictures make do with a Report and the server's Verdict, since finding critical doors is slow.
import ./capacity { CapacityRule }
import ./critical { CriticalDoor, critical_doors }
import ./plan { Door, Id, Plan }
import ./report { Report }
import ./verdict { Recheck, Verdict, fault_from }

pub type Assessment {
  pub readonly report: Report,
  pub readonly critical: List<CriticalDoor>,
  pub readonly verdict: Verdict,
}

pub fn Assessment.new(floor: Plan, rule: CapacityRule, recheck: Recheck?) -> Assessment {
  (report, critical) = (Report(floor, rule), critical_doors(floor, rule))
  verdict = Verdict { fault: fault_from(report.stuck, critical), recheck }
  Assessment { report, critical, verdict }
}

pub fn Assessment.is_critical(self, door: Door) -> Bool { @verdict.is_critical(door) }

// The rooms that would back up if this door were blocked. There are none unless it's critical.
pub fn Assessment.rooms_behind(self, door_id: Id) -> List<Id> {
  @critical.first_where(it => it.id == door_id)?.rooms else []
}
