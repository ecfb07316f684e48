// A floor for a newcomer to try things on. Under the starting rule it has two problems to find: the
// stage door is too narrow to count, and the office's door hasn't been measured.
import ../share/area { Area }
import ../share/plan { Door, Plan, Room }
import ./worksheet { Premises }

pub const premises = Premises {
  name: "Example dance studio",
  address: "14 Mill Lane, ground floor",
}

pub const floor = Plan {
  rooms: [
    Room { id: 1, name: "Main studio", occupants: 230, area: Area(0, 0, 14, 10) },
    Room { id: 2, name: "Studio B", occupants: 35, area: Area(14, 0, 9, 10) },
    Room { id: 3, name: "Changing room", occupants: 18, area: Area(23, 0, 8, 10) },
    Room { id: 4, name: "Lobby", occupants: 15, area: Area(0, 10, 14, 7) },
    Room { id: 5, name: "Hallway", occupants: 0, area: Area(14, 10, 9, 7) },
    Room { id: 6, name: "Office", occupants: 3, area: Area(23, 10, 8, 7) },
  ],
  doors: [
    Door { id: 1, name: "Front doors", from: 4, to: none, width: 72, wall: :bottom },
    Door { id: 2, from: 1, to: 4, width: 36 },
    Door { id: 3, name: "Stage door", from: 1, to: none, width: 30, wall: :left },
    Door { id: 4, from: 5, to: 4, width: 44 },
    Door { id: 5, from: 2, to: 5, width: 36 },
    Door { id: 6, from: 3, to: 2, width: 32 },
    Door { id: 7, from: 6, to: 5, width: none },
  ],
}
