// How many people a door can serve.
import ./plan
import ./plan { Inches, Width }

pub type People = Int where 1 <= it <= 1_000, "Enter a number of people from 1 to 1,000."
pub type MinWidth = Inches where 0 <= it <= 120, "Enter a width from 0 to 120 inches."
pub type Allowance = Int where 0 <= it <= 9_999, "Enter a number of people from 0 to 9,999."
pub type Share = Int where 1 <= it <= 100, "Enter a whole percentage from 1 to 100."

// A door serves `people` for each `per_width` of its width, unless it's narrower than `min_width`.
// Read `allowance` and `share` with `critical_check`. They're apart since that's how they're saved,
// and typed in the form.
pub data CapacityRule {
  people: People,
  per_width: Width,
  min_width: MinWidth,
  allowance: Allowance? = none,
  share: Share? = none,
}
  where (allowance is none) == (share is none),
    "Give both an allowance and a share, or leave both blank."

// How far a floor may depend on one door before that door is critical.
pub data CriticalCheck { allowance: Allowance, share: Share }

// It's none if the rule doesn't check for critical doors.
pub fn CapacityRule.critical_check(self) -> CriticalCheck? {
  CriticalCheck { allowance: try @allowance, share: try @share }
}

// This applies until an inspector sets a rule.
pub const starting_rule = CapacityRule { people: 5, per_width: 1, min_width: 32 }

// What the widest door serves under the most generous rule.
pub const max_capacity = 480_000

pub type Capacity = Int where 0 <= it <= max_capacity

pub fn CapacityRule.capacity(self, width: Width?) -> Capacity {
  // An unmeasured door carries nobody, and nor does one that's too narrow.
  claim if width is none { result == 0 }
  claim if width is some(inches) and inches < @min_width { result == 0 }

  // Any other serves its share, rounded down to whole people.
  claim if width is some(inches) and inches >= @min_width {
    result * @per_width.units <= inches.units * @people < (result + 1) * @per_width.units
  }

  measured = width else return 0
  if measured < @min_width { 0 } else { measured.units * @people / @per_width.units }
}

// Nobody is ever worse off for widening a door.
pub proof fn wider_serves_no_fewer(rule: CapacityRule, narrow: Width, wide: Width) {
  claim if narrow <= wide { rule.capacity(narrow) <= rule.capacity(wide) }
}

// As in "5 people per 1 in of width, in doors of at least 32 in".
pub fn CapacityRule.describe(self) -> Text {
  var text = "{@people.with_noun("person", "people")} per {plan.inches_text(@per_width)} of width"
  if @min_width > 0 {
    text.add(", in doors of at least {plan.inches_text(@min_width)}")
  }

  if @critical_check() is some(check) {
    text.add(", with an allowance of {check.allowance.with_noun("person", "people")}")
    text.add(" and a share of {check.share} percent")
  }

  text
}

test "a door's capacity is rounded down, and starts at the minimum width" {
  rule = CapacityRule { people: 50, per_width: 22, min_width: 28 }
  expect rule.capacity(none) == 0 and rule.capacity(27.99) == 0
  expect rule.capacity(28) == 63 and rule.capacity(43.99) == 99 and rule.capacity(44) == 100
}
