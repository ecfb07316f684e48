// Lets a scene have a floor that an earlier release accepted, and this one wouldn't.
import json { Json }
import server/backend
import server/http { Request, Response, SignedIn }
import server/private_rows { Private }
import server/saved_state
import server/scenarios { TestClient, start }
import server/verbs { Verbs }
import ../../share/plan { RoomName }
import ../../share/samples { floor_with }
import ../main
import ../routes
import ../state { database }
import ../worksheet { Worksheet }
import ./server_calls { premises }

data Planted is Json { names: List<RoomName> }

fn plant(caller: SignedIn<Text>, request: Request, planted: Planted) -> Response {
  database.write(request, caller, (db, tx) => {
    floor = floor_with(planted.names)
    sheet = Worksheet { premises: premises("Studio"), floor, changed_at: tx.now }
    db.worksheets.insert("old", Private(tx.user_id, sheet))
    http.empty(204)
  })
}

fn serve_planting() {
  with saved_state.Store = database.open(state.store_options) {
    http.serve(
      "127.0.0.1",
      scenarios.port,
      routes.config(),
      routes.identify,
      backend.error_response,
      store: database.upkeep(),
      router => router.write("POST /plant", plant),
    )
  }
}

fn either_build() -> u8 {
  if Env.get("BUILD") != "old" { return main.main() }
  serve_planting() catch e { panic("the old build failed: {e}") }
  0
}

pub fn play_with_old_rows(scene: fn()) { main.play_on(either_build, scene) }

// Returns the id of a draft whose rooms have these names. A scene can have one.
pub fn drafted_earlier(client: TestClient, names: [RoomName]) -> Text {
  start(["BUILD=old"])
  expect client.post("/plant", json.encode(Planted { names })).status() == 204
  start(["BUILD=new"])
  "old"
}
