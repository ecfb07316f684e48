// Searches for routes that avoid one door, or use it less. It moves just the people who were using
// that door, which is far quicker than starting again. Nothing here is proved, so critical.stet
// checks each answer. narrowing.stet doesn't, since it gives no count.
import ./capacity { CapacityRule }
import ./evacuation { Passage }
import ./plan { Id, Plan }
import ./routing { Routes, node_of }

// The nodes are the rooms, then the outside, and then one for those who stay inside. Arcs come in
// opposite pairs, first for each door, and then between each room and that last node.
pub type Detours {
  room_ids: List<Id>,
  door_count: Size,
  arcs_from: List<List<Size>>,
  leads_to: List<Size> = [],
  spare: List<Int> = [],  // How many more each arc could take.
}

// `passages` have to get out as many as any could.
pub fn Detours.new(floor: Plan, rule: CapacityRule, passages: [Passage]) -> Detours {
  var detours = Detours {
    room_ids: floor.rooms.map(room => room.id),
    door_count: passages.size,
    arcs_from: List.filled(floor.rooms.size + 2, List<Size>()),
  }

  var leaving = List.filled(floor.rooms.size + 1, 0)
  for it in passages {
    (from, to) = (node_of(floor, it.door.from), node_of(floor, it.door.to))
    detours.add_arc(from, to, rule.capacity(it.door.width) - it.people)
    detours.add_arc(to, from, rule.capacity(it.door.width) + it.people)
    leaving[from] += it.people
    leaving[to] -= it.people
  }

  for node, room in floor.rooms {
    detours.add_arc(node, floor.rooms.size + 1, leaving[node])
    detours.add_arc(floor.rooms.size + 1, node, room.occupants - leaving[node])
  }

  detours
}

fn Detours.add_arc(edit self, from: Size, to: Size, spare: Int) {
  @arcs_from[from].push(@leads_to.size)
  @leads_to.push(to)
  @spare.push(spare)
}

// The best routes that send nobody through the door at this position in the plan, for a floor where
// everyone gets out.
pub fn Detours.around(self, position: Size) -> Routes {
  (outside, staying) = (@room_ids.size, @room_ids.size + 1)
  (arc, carried) = @in_use(position)
  (near, far) = (@leads_to[arc ^ 1], @leads_to[arc])
  var spare = copy @spare, crowded = List<Id>()
  spare[arc] = 0
  spare[arc ^ 1] = 0

  stuck = @send(edit spare, near, far, carried)
  if stuck > 0 {
    arrivals = @explore(spare, near, far)
    for node, id in @room_ids {
      if node == near or arrivals[node] is not none { crowded.push(id) }
    }

    // Those who found no way round never set off, and never went on from the door's far side.
    _ = @send(edit spare, near, staying, stuck)
    _ = @send(edit spare, outside, far, stuck)
  }

  Routes { people: List.filled_by(@door_count, i => crossing(spare, i)), crowded }
}

// Whether blocking the door at this position would leave more than this many inside.
pub fn Detours.strands(self, position: Size, allowed: Int) -> Bool {
  (arc, carried) = @in_use(position)
  carried > allowed and @rerouted(arc, carried - allowed) is none
}

// Has the door at this position serve only `capacity`. It's none if fewer would then get out.
pub fn Detours.narrowed(self, position: Size, capacity: Int) -> Detours? {
  (arc, carried) = @in_use(position)
  staying_on = min(carried, capacity)
  var spare = try @rerouted(arc, carried - staying_on)
  spare[arc] = capacity - staying_on
  spare[arc ^ 1] = capacity + staying_on
  Detours { ..self, spare }
}

// What's spare once this many have gone round the arc's door, or none if they can't.
fn Detours.rerouted(self, arc: Size, people: Int) -> List<Int>? {
  var spare = copy @spare
  spare[arc] = 0
  spare[arc ^ 1] = 0
  if @send(edit spare, @leads_to[arc ^ 1], @leads_to[arc], people) == 0 { spare } else { none }
}

// The arc by which people go through the door at this position, and how many do.
fn Detours.in_use(self, position: Size) -> (Size, Int) {
  carried = crossing(@spare, position)
  (if carried > 0 { 2 * position } else { 2 * position + 1 }, carried.abs())
}

fn crossing(spare: [Int], position: Size) -> Int {
  (spare[2 * position + 1] - spare[2 * position]) / 2
}

// Moves up to this many people from one node to another, and returns how many are left.
fn Detours.send(self, edit spare: List<Int>, from: Size, to: Size, people: Int) -> Int {
  var left = people
  while left > 0 {
    arrivals = @explore(spare, from, to)
    var path = List<Size>(), node = to, sent = left
    while node != from {
      arc = arrivals[node] else return left
      path.push(arc)
      sent = min(sent, spare[arc])
      node = @leads_to[arc ^ 1]
    }

    for arc in path {
      spare[arc] -= sent
      spare[arc ^ 1] += sent
    }

    left -= sent
  }

  0
}

// Gives the arc by which each other node is first reached. It stops once it gets to `goal`.
fn Detours.explore(self, spare: [Int], start: Size, goal: Size) -> List<Size?> {
  var arrivals = List<Size?>.filled(@arcs_from.size, none), queue: List<Size> = [start], done = 0
  while done < queue.size and arrivals[goal] is none {
    for arc in @arcs_from[queue[done]] {
      node = @leads_to[arc]
      if spare[arc] > 0 and node != start and arrivals[node] is none {
        arrivals[node] = arc
        queue.push(node)
      }
    }

    done += 1
  }

  arrivals
}
