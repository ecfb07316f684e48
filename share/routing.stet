// Searches for routes out of a floor, as a flow through a network. Nothing here is proved, so
// evacuation.stet checks each answer.
import graph
import ./capacity { CapacityRule }
import ./evacuation { Passage }
import ./plan { Id, Plan }

// One way through the door at this position in the plan. It takes up to `capacity` people in either
// direction, and the search keeps down the total of their costs.
pub data Lane { door: Size, capacity: u32, cost: u32 }

// `people` has a number for each lane, which is signed as in a Passage.
pub data Routes { people: List<Int>, crowded: List<Id> }

// Gets as many people out as it can, with as few crossings of a door as it can.
pub fn best_routes(floor: Plan, rule: CapacityRule) -> (List<Passage>, List<Id>) {
  Routes { people, crowded } = search(floor, existing_lanes(floor, rule), floor.occupants())
  passages =
    List.filled_by(floor.doors.size, i => Passage { door: floor.doors[i], people: people[i] })
  (passages, crowded)
}

// A lane for each door, as it is now.
pub fn existing_lanes(floor: Plan, rule: CapacityRule) -> List<Lane> {
  List.filled_by(floor.doors.size, i => Lane {
    door: i,
    capacity: u32(rule.capacity(floor.doors[i].width)),
    cost: 1,
  })
}

// It stops once `wanted` people have got out.
pub fn search(floor: Plan, lanes: [Lane], wanted: Int) -> Routes {
  // The network's nodes are the rooms, then the outside, and then a source of every occupant.
  (outside, source) = (floor.rooms.size, floor.rooms.size + 1)
  var edges = List<(Int, Int)>(), capacities = List<u32>(), costs = List<u32>()
  for lane in lanes {
    door = floor.doors[lane.door]
    (from, to) = (node_of(floor, door.from), node_of(floor, door.to))
    edges.extend([(from, to), (to, from)])
    capacities.extend([lane.capacity, lane.capacity])
    costs.extend([lane.cost, lane.cost])
  }

  for node, room in floor.rooms {
    edges.push((source, node))
    capacities.push(u32(room.occupants))
    costs.push(0)
  }

  network = graph.Network.from_edges(source + 1, edges) else panic("every edge is between nodes")
  flow = network.min_cost_flow(source, outside, capacities, costs, wanted)
  Routes {
    people: List.filled_by(
      lanes.size,
      i => Int(flow.edge_flows[2 * i]) - flow.edge_flows[2 * i + 1],
    ),
    crowded: floor.rooms
      .filter(room => flow.is_source_side[node_of(floor, room.id)])
      .map(room => room.id),
  }
}

pub fn node_of(floor: Plan, side: Id?) -> Int {
  id = side else return floor.rooms.size
  floor.rooms.find_where(room => room.id == id) else panic("a door's rooms are in its plan")
}
