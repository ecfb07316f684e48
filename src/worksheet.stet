// A worksheet, as it's saved.

// A form shows the message that follows each `where`.
pub type PremisesName = Text
  where not it.is_blank() and it.char_count() <= 80, "Enter a name of up to 80 characters."

pub type Address = Text
  where not it.is_blank() and it.char_count() <= 160, "Enter an address of up to 160 characters."

pub data Premises { name: PremisesName, address: Address }

pub data Worksheet { premises: Premises, changed_at: Moment }
