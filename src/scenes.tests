// Helpers for tests that run the real server on a simulated network, disk and clock.
import json
import server/scenarios { Reply, TestClient, as_user, wait }
import ./main

const admin_token = "the-admin-token-for-tests"

pub fn with_server(scene: fn()) {
  scenarios.run(main.main, settings: ["ADMIN_TOKENS=root:{admin_token}"], scene)
}

// The data folder has these files, and the scene starts the server itself.
pub fn with_saved_data(saved: [(Str, [u8])], scene: fn()) {
  paths = saved.map(((name, _)) => "data/{name}")
  files = List.filled_by(saved.size, i => (paths[i][..], saved[i].1))
  scenarios.run(
    main.main,
    autostart: false,
    settings: ["ADMIN_TOKENS=root:{admin_token}"],
    files: files,
    scene,
  )
}

pub fn holder_of(name: Str, token: Str) -> TestClient {
  as_user(name).with_header("authorization", "Bearer {token}")
}

pub fn admin() -> TestClient { holder_of("root", admin_token) }

// Issues a key, and returns a client who holds it.
pub fn new_client(role: Str, name: Str) -> TestClient {
  issued = admin().post("/keys", json.object().put("role", role).put("name", name).finish())
  holder_of("{role} {name}", issued.text_at("token"))
}

pub const bay_zone = `{"zone":{"south":50,"west":-5,"north":51,"east":-4}}`

const recent_date = "2027-02-20"  // A few days before a scene begins.

// `clock` is a time of day, such as "12:30".
fn at(date: Str, clock: Str) -> Text { "{date}T{clock}:00Z" }

// Posts pairs of a time of day and a level, and returns the status.
pub fn post_levels(station: TestClient, levels: [(Str, Str)], date: Str = recent_date) -> Int {
  items = levels.map(((clock, level)) => "\{\"time\":\"{at(date, clock)}\",\"level\":{level}}")
  station.post("/water-levels", "\{\"levels\":[{items.join(",")}]}").status()
}

// A sounding to post. By default it's in the bay.
pub data Ping {
  date: Text = recent_date,
  clock: Text = "12:00",
  latitude: Text = "50.5",
  longitude: Text = "-4.5",
  depth: Text = "10",
  sensor_depth: Text = "0",
}

pub fn Ping.json(self) -> Text {
  place = "\"latitude\":{@latitude},\"longitude\":{@longitude}"
  "\{\"time\":\"{at(@date, @clock)}\",{place},\"depth\":{@depth}}"
}

// Those who work in a bay.
pub data Bay { hydrographer: TestClient, station: TestClient, boat: TestClient }

// The bay's station has no zone and no water levels yet.
pub fn with_unzoned_bay(scene: fn(Bay)) {
  with_server(() => {
    scene(Bay {
      hydrographer: new_client("hydrographer", "hana"),
      station: new_client("station", "bay"),
      boat: new_client("boat", "petrel"),
    })
  })
}

// The bay's station has a zone, and no water levels yet.
pub fn with_bay(scene: fn(Bay)) {
  with_unzoned_bay(bay => {
    bay.set_zone("bay", bay_zone)
    scene(bay)
  })
}

pub fn Bay.set_zone(self, station: Str, zone: Str) {
  expect @hydrographer.put("/stations/{station}", zone).status() == 200
}

// Posts a batch, which has the sensor depth of its first ping.
pub fn Bay.post(self, pings: [Ping]) -> Reply {
  items = pings.map(ping => ping.json()).join(",")
  @boat.post("/soundings", "\{\"sensor_depth\":{pings[0].sensor_depth},\"soundings\":[{items}]}")
}

// Posts one sounding, and returns its id.
pub fn Bay.sound(self, ping: Ping) -> Text { @post([ping]).text_at("ids.0") }

pub fn Bay.look_up(self, id: Str) -> Reply { @hydrographer.get("/soundings/{id}") }

// Asks for a grid of just the cell that has a default Ping.
pub fn Bay.cell_at(self, zoom: Int) -> Reply {
  @hydrographer.get("/grid?zoom={zoom}&south=50.5&west=-4.5&north=50.500000001&east=-4.499999999")
}

pub fn Bay.rule(self, id: Str, verdict: Str) -> Reply {
  @hydrographer.post("/soundings/{id}/rulings", json.object().put("verdict", verdict).finish())
}

// `select` is a selection's JSON.
pub fn Bay.preview(self, verdict: Str, select: Str) -> Reply {
  @hydrographer.post("/bulk-rulings/preview", "\{\"verdict\":\"{verdict}\",\"select\":{select}}")
}

pub fn Bay.fingerprint(self, verdict: Str, select: Str) -> Text {
  @preview(verdict, select).text_at("fingerprint")
}

pub fn Bay.order(
  self,
  verdict: Str,
  select: Str,
  fingerprint: Str,
  reason: Str = "a bad log",
) -> Reply {
  rest = "\"fingerprint\":\"{fingerprint}\",\"reason\":{json.quote(reason)}"
  @hydrographer.post("/bulk-rulings", "\{\"verdict\":\"{verdict}\",\"select\":{select},{rest}}")
}

// Previews and rules, waits for the flags, and returns the bulk ruling's id.
pub fn Bay.rule_in_bulk(self, verdict: Str, select: Str) -> Text {
  made = @order(verdict, select, @fingerprint(verdict, select))
  expect made.status() == 201
  wait(2s)
  made.text_at("id")
}

pub fn Bay.preview_undo(self, id: Str) -> Reply {
  @hydrographer.get("/bulk-rulings/{id}/undo/preview")
}

// Waits for the flags too.
pub fn Bay.undo(self, id: Str, reason: Str = "the log was right") -> Reply {
  reply =
    @hydrographer.post("/bulk-rulings/{id}/undo", json.object().put("reason", reason).finish())
  wait(2s)
  reply
}

// Returns the ids of the soundings in a group.
pub fn Bay.listed(self, group: Str) -> List<Text> { @selected("group={group}") }

pub fn Bay.selected(self, query: Str) -> List<Text> {
  page = @hydrographer.get("/soundings?{query}&limit=1000")
  List.filled_by(page.int_at("items.size"), i => page.text_at("items.{i}.id"))
}

// The ids of petrel's soundings of June 1, which are at 10 m, 10 m and 4 m, in three cells.
pub data OldSurvey { a: Text, b: Text, wreck: Text }

pub const ping_a = Ping { date: "2026-06-01", clock: "12:15", depth: "11" }

// The bay has the level 1 from 12:00 to 12:30, on June 1 and June 2.
pub fn with_old_survey(scene: fn(Bay, OldSurvey)) {
  with_bay(bay => {
    for date in ["2026-06-01", "2026-06-02"] {
      expect post_levels(bay.station, [("12:00", "1"), ("12:30", "1")], date) == 204
    }

    survey = OldSurvey {
      a: bay.sound(ping_a),
      b: bay.sound(Ping { ..ping_a, latitude: "50.501" }),
      wreck: bay.sound(Ping { ..ping_a, latitude: "50.502", depth: "5" }),
    }

    wait(2s)
    scene(bay, survey)
  })
}

// Has another boat, skua, post a sounding at A's place on June 2, and waits for the flags.
pub fn Bay.sound_as_skua(self, depth: Str, sensor_depth: Str = "0") -> Text {
  with_skua = Bay { ..self, boat: new_client("boat", "skua") }
  id = with_skua.sound(Ping { ..ping_a, date: "2026-06-02", depth, sensor_depth })
  wait(2s)
  id
}

// The bay has the level 1 from 12:00 to 12:30 on June 1, and no soundings.
pub fn with_june_bay(scene: fn(Bay)) {
  with_bay(bay => {
    expect post_levels(bay.station, [("12:00", "1"), ("12:30", "1")], ping_a.date) == 204
    scene(bay)
  })
}

// Has another boat, tern, post a sounding at A's place and time, and waits for the flags.
pub fn Bay.sound_as_tern(self, depth: Str) {
  _ = Bay { ..self, boat: new_client("boat", "tern") }.sound(Ping { ..ping_a, depth })
  wait(2s)
}

// Posts one level for June 1, and waits for the corrections.
pub fn Bay.post_june_level(self, clock: Str, level: Str) {
  expect post_levels(@station, [(clock, level)], ping_a.date) == 204
  wait(2s)
}
