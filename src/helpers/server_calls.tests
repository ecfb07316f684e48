// What applicants and inspectors do, as calls to the server with no page.
import calls { Edit, Seen }
import server/scenarios { TestClient }
import ../../share/capacity { CapacityRule, starting_rule }
import ../../share/plan { Plan }
import ../../share/samples { one_exit_hall }
import ../capacity_rules
import ../office { Case, Reviewed }
import ../worksheet { Address, Application, Note, Outcome, Premises, PremisesName }
import ../worksheets { OwnWorksheet }

// ## Applicants

const mill_lane: Address = "14 Mill Lane"

pub fn premises(name: PremisesName) -> Premises { Premises { name, address: mill_lane } }

pub fn application_of(client: TestClient, id: Str) -> Application {
  client.send(Server.worksheets.open(id)).application
}

pub fn save(client: TestClient, id: Str, floor: Plan) {
  client.send(Server.worksheets.save_floor(id, application_of(client, id).floor, floor))
}

// Returns the id of a new worksheet that has this floor.
pub fn drafted(
  client: TestClient,
  floor: Plan,
  name: PremisesName = "Studio",
  address: Address = mill_lane,
) -> Text {
  id = client.send(Server.worksheets.create(Premises { name, address }))
  save(client, id, floor)
  id
}

pub fn send_in(client: TestClient, id: Str, note: Note = "") {
  OwnWorksheet { application, history, .. } = client.send(Server.worksheets.open(id))
  client.send(Server.worksheets.submit(id, Seen.of(application), history.size, note))
}

// Returns the id of a worksheet that's waiting. Its one exit serves 180, or 81 under `strict_rule`.
pub fn filed(client: TestClient, occupants: Int, name: PremisesName = "Studio") -> Text {
  id = drafted(client, one_exit_hall(occupants), name: name)
  send_in(client, id)
  id
}

// ## Inspectors

pub fn rule_on(inspector: TestClient, id: Str, outcome: Outcome, note: Note = "Noted.") {
  Case { rounds, rule_in_force, .. } = inspector.send(Server.office.open(id))
  inspector.send(
    Server.office.decide(id, Seen.of(Reviewed { rounds, rule_in_force }), outcome, note)
  )
}

pub fn set_rule(inspector: TestClient, rule: CapacityRule) {
  current = inspector.send(Server.capacity_rules.book()).current
  _ = inspector.send(Server.capacity_rules.set(Edit.of(current, rule)))
}

// Sets the starting figures as the office's rule, so that worksheets can be approved.
pub fn ready_to_approve(take inspector: TestClient) -> TestClient {
  set_rule(inspector, starting_rule)
  inspector
}
