// A worksheet, as it's saved.
import ../share/capacity { CapacityRule }
import ../share/plan { Plan }

// A form shows the message that follows each `where`.
pub type PremisesName = Text
  where not it.is_blank() and it.char_count() <= 80, "Enter a name of up to 80 characters."

pub type Address = Text
  where not it.is_blank() and it.char_count() <= 160, "Enter an address of up to 160 characters."

pub data Premises { name: PremisesName, address: Address }

// All that a worksheet's figures are worked out from, and whose floor they're about.
pub data Application { premises: Premises, floor: Plan, rule: CapacityRule }

pub data Worksheet { premises: Premises, floor: Plan = Plan {}, changed_at: Moment }

pub fn Worksheet.application(self, rule_in_force: CapacityRule) -> Application {
  Application { premises: @premises, floor: @floor, rule: rule_in_force }
}
