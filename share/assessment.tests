import ./model
import ./samples { drawn_check, drawn_floor, drawn_open_floor }
import ./verdict { Fault }

fn slow_fault(floor: Plan, rule: CapacityRule) -> Fault? {
  stuck = model.stuck(floor, rule)
  critical = model.critical_doors(floor, rule).map(it => it.0)
  if stuck > 0 { :stuck(stuck) } else if critical.is_empty() { none } else { :critical(critical) }
}

test "a screen and a list have the same verdict, which is a slow model's" (seed: Int) {
  (own, todays) = (drawn_check(seed), drawn_check(seed ^ 2))
  for floor in [
    drawn_floor(seed, max_rooms: 5, max_doors: 10),
    drawn_open_floor(seed, max_rooms: 5),
  ] {
    listed = Verdict(floor, own, new_rule: todays)
    expect listed.fault == slow_fault(floor, own)
    expect listed.todays_fault()
      == if listed.fault is none { slow_fault(floor, todays) } else { none }
    expect Assessment(floor, own, listed.recheck).verdict == listed
  }
}
