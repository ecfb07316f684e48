// Reads what's typed in a field that saves by itself. With no submit, Stet would only say that an
// entry isn't valid, so these say what's wanted.
import calls
import ../../share/plan { Inches, Occupants, RoomName, Width }

pub fn room_name(typed: Str) -> RoomName {
  RoomName.of(typed.trim()) else fail calls.invalid("Enter a name of up to 40 characters.")
}

pub fn occupants(typed: Str) -> Occupants {
  if typed.trim().to_int() is some(number) and Occupants.of(number) is some(count) { return count }
  fail calls.invalid("Enter a number of people from 0 to 9,999.")
}

// A blank field is an unmeasured door.
pub fn width(typed: Str) -> Width? {
  if typed.is_blank() { return none }
  if Inches.read(typed.trim()) is some(inches) and Width.of(inches) is some(measured) {
    return measured
  }

  fail calls.invalid("Enter a width from 1 to 480 inches, such as 35.75.")
}
