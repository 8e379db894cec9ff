// Helpers for tests that run the real server on a simulated network, disk and clock.
import json
import server/scenarios { TestClient, as_user }
import ./main

const admin_token = "the-admin-token-for-tests"

pub fn with_server(scene: fn()) {
  scenarios.run(main.main, settings: ["ADMIN_TOKENS=root:{admin_token}"], scene)
}

pub fn holder_of(name: Str, token: Str) -> TestClient {
  as_user(name).with_header("authorization", "Bearer {token}")
}

pub fn admin() -> TestClient { holder_of("root", admin_token) }

// Issues a key, and returns a client who holds it.
pub fn new_client(role: Str, name: Str) -> TestClient {
  issued = admin().post("/keys", json.object().put("role", role).put("name", name).finish())
  holder_of("{role} {name}", issued.text_at("token"))
}

pub const bay_zone = `{"zone":{"south":50,"west":-5,"north":51,"east":-4}}`

// A time of day, such as "12:30", on a day before the scene begins.
pub fn at(clock: Str) -> Text { "2027-02-20T{clock}:00Z" }

// Posts pairs of a time of day and a level, and returns the status.
pub fn post_levels(station: TestClient, levels: [(Str, Str)]) -> Int {
  items = levels.map(((clock, level)) => "\{\"time\":\"{at(clock)}\",\"level\":{level}}")
  station.post("/water-levels", "\{\"levels\":[{items.join(",")}]}").status()
}
