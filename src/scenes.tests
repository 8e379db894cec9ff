// Helpers for tests that run the real server on a simulated network, disk and clock.
import json
import server/scenarios { Reply, TestClient, as_user, wait }
import ./geo { Degrees }
import ./main

const admin_token = "the-admin-token-for-tests"

pub fn with_server(scene: fn()) {
  scenarios.run(main.main, settings: ["ADMIN_TOKENS=root:{admin_token}"], scene)
}

// The data folder has these files, and the scene starts the server itself.
pub fn with_saved_data(saved: [(Str, [u8])], scene: fn()) {
  paths = saved.map(((name, _)) => "data/{name}")
  files = List.filled_by(saved.size, i => (paths[i][..], saved[i].1))
  scenarios.run(
    main.main,
    autostart: false,
    settings: ["ADMIN_TOKENS=root:{admin_token}"],
    files: files,
    scene,
  )
}

pub fn holder_of(name: Str, token: Str) -> TestClient {
  as_user(name).with_header("authorization", "Bearer {token}")
}

pub fn admin() -> TestClient { holder_of("root", admin_token) }

// Issues a key, and returns a client who holds it.
pub fn new_client(role: Str, name: Str) -> TestClient {
  issued = admin().post("/keys", json.object().put("role", role).put("name", name).finish())
  holder_of("{role} {name}", issued.text_at("token"))
}

pub const bay_zone = `{"zone":{"south":50,"west":-5,"north":51,"east":-4}}`

const recent_date = "2027-02-20"  // A few days before a scene begins.
pub const june_1 = "2026-06-01"
pub const june_2 = "2026-06-02"

// `clock` is a time of day, such as "12:30".
fn at(date: Str, clock: Str) -> Text { "{date}T{clock}:00Z" }

// Posts pairs of a time of day and a level, and returns the status.
pub fn post_levels(station: TestClient, levels: [(Str, Str)], date: Str = recent_date) -> Int {
  items = levels.map(((clock, level)) => "\{\"time\":\"{at(date, clock)}\",\"level\":{level}}")
  station.post("/water-levels", "\{\"levels\":[{items.join(",")}]}").status()
}

// The same level at 12:00 and 12:30.
pub fn steady(level: Str) -> List<(Str, Str)> { [("12:00", level), ("12:30", level)] }

// Gives the background work time to finish.
pub fn settle() { wait(2s) }

// A sounding to post. By default it's in the bay.
pub data Ping {
  date: Text = recent_date,
  clock: Text = "12:00",
  latitude: Text = "50.5",
  longitude: Text = "-4.5",
  depth: Text = "10",
  sensor_depth: Text = "0",
}

// In `with_june_bay`, this is corrected to 10 m.
pub const june_ping = Ping { date: june_1, clock: "12:15", depth: "11" }

pub fn Ping.json(self) -> Text {
  place = "\"latitude\":{@latitude},\"longitude\":{@longitude}"
  "\{\"time\":\"{at(@date, @clock)}\",{place},\"depth\":{@depth}}"
}

// Those who work in a bay.
pub data Bay { hydrographer: TestClient, station: TestClient, boat: TestClient }

// Issues their keys.
pub fn new_bay() -> Bay {
  Bay {
    hydrographer: new_client("hydrographer", "hana"),
    station: new_client("station", "bay"),
    boat: new_client("boat", "petrel"),
  }
}

// The bay's station has no zone and no water levels yet. Each scene below adds to an earlier one.
pub fn with_unzoned_bay(scene: fn(Bay)) { with_server(() => scene(new_bay())) }

// The station has its zone.
pub fn with_bay(scene: fn(Bay)) {
  with_unzoned_bay(bay => {
    bay.set_zone("bay", bay_zone)
    scene(bay)
  })
}

// It also has the level 1 from 12:00 to 12:30 on June 1.
pub fn with_june_bay(scene: fn(Bay)) {
  with_bay(bay => {
    bay.set_levels(steady("1"))
    scene(bay)
  })
}

// The June bay has one sounding, whose id the scene is given.
pub fn with_sounding(ping: Ping, scene: fn(Bay, Str)) {
  with_june_bay(bay => scene(bay, bay.sound_and_settle(ping)))
}

// The ids of petrel's soundings of June 1, which are at 10 m, 10 m and 4 m, in three cells from
// south to north. The first is a `june_ping`.
pub data OldSurvey { south: Text, middle: Text, wreck: Text }

// The June bay has those three soundings, and the same levels on June 2.
pub fn with_old_survey(scene: fn(Bay, OldSurvey)) {
  with_june_bay(bay => {
    bay.set_levels(steady("1"), june_2)
    survey = OldSurvey {
      south: bay.sound(june_ping),
      middle: bay.sound(Ping { ..june_ping, latitude: "50.501" }),
      wreck: bay.sound(Ping { ..june_ping, latitude: "50.502", depth: "5" }),
    }

    settle()
    scene(bay, survey)
  })
}

// In the old survey, this is a day later than `south` at its place, and 2 m deeper.
pub const next_day_ping = Ping { ..june_ping, date: june_2, depth: "13" }

// These three give the same bay with another caller in one role.
pub fn Bay.as_boat(self, name: Str) -> Bay { Bay { ..self, boat: new_client("boat", name) } }

pub fn Bay.as_station(self, name: Str) -> Bay {
  Bay { ..self, station: new_client("station", name) }
}

pub fn Bay.as_hydrographer(self, name: Str) -> Bay {
  Bay { ..self, hydrographer: new_client("hydrographer", name) }
}

pub fn Bay.set_zone(self, station: Str, zone: Str) {
  expect @hydrographer.put("/stations/{station}", zone).status() == 200
}

// It doesn't wait for the corrections.
pub fn Bay.set_levels(self, levels: [(Str, Str)], date: Str = june_1) {
  expect post_levels(@station, levels, date) == 204
}

// Posts a batch, which has the sensor depth of its first ping.
pub fn Bay.post(self, pings: [Ping]) -> Reply {
  items = pings.map(ping => ping.json()).join(",")
  @boat.post("/soundings", "\{\"sensor_depth\":{pings[0].sensor_depth},\"soundings\":[{items}]}")
}

// Posts one sounding, and returns its id.
pub fn Bay.sound(self, ping: Ping) -> Text { @post([ping]).text_at("ids.0") }

pub fn Bay.sound_and_settle(self, ping: Ping) -> Text {
  id = @sound(ping)
  settle()
  id
}

pub fn Bay.look_up(self, id: Str) -> Reply { @hydrographer.get("/soundings/{id}") }

// The path of a grid of one cell, which by default is the one that has a default Ping.
pub fn cell_path(zoom: Int, latitude: Str = "50.5") -> Text {
  south = json.decode<Degrees>(latitude)
  "/grid?zoom={zoom}&south={south}&west=-4.5&north={south + 0.000000001}&east=-4.499999999"
}

pub fn Bay.cell_at(self, zoom: Int, latitude: Str = "50.5") -> Reply {
  @hydrographer.get(cell_path(zoom, latitude))
}

// That of a finest cell, as it's sent.
pub fn Bay.least_depth(self, latitude: Str = "50.5") -> Text {
  @cell_at(22, latitude).json_at("cells.0.least_depth")
}

pub fn Bay.rule(self, id: Str, verdict: Str) -> Reply {
  @hydrographer.post("/soundings/{id}/rulings", json.object().put("verdict", verdict).finish())
}

// `select` is a selection's JSON.
pub fn Bay.preview(self, verdict: Str, select: Str) -> Reply {
  @hydrographer.post("/bulk-rulings/preview", "\{\"verdict\":\"{verdict}\",\"select\":{select}}")
}

pub fn Bay.fingerprint(self, verdict: Str, select: Str) -> Text {
  @preview(verdict, select).text_at("fingerprint")
}

pub fn Bay.order(
  self,
  verdict: Str,
  select: Str,
  fingerprint: Str,
  reason: Str = "a bad log",
) -> Reply {
  rest = "\"fingerprint\":\"{fingerprint}\",\"reason\":{json.quote(reason)}"
  @hydrographer.post("/bulk-rulings", "\{\"verdict\":\"{verdict}\",\"select\":{select},{rest}}")
}

// Previews and rules, waits for the flags, and returns the bulk ruling's id.
pub fn Bay.rule_in_bulk(self, verdict: Str, select: Str) -> Text {
  made = @order(verdict, select, @fingerprint(verdict, select))
  expect made.status() == 201
  settle()
  made.text_at("id")
}

pub fn Bay.preview_undo(self, id: Str) -> Reply {
  @hydrographer.get("/bulk-rulings/{id}/undo/preview")
}

// Waits for the flags too.
pub fn Bay.undo(self, id: Str, reason: Str = "the log was right") -> Reply {
  reply =
    @hydrographer.post("/bulk-rulings/{id}/undo", json.object().put("reason", reason).finish())
  settle()
  reply
}

// Returns the ids of the soundings in a group.
pub fn Bay.listed(self, group: Str) -> List<Text> { @selected("group={group}") }

pub fn Bay.selected(self, query: Str) -> List<Text> {
  page = @hydrographer.get("/soundings?{query}&limit=1000")
  List.filled_by(page.int_at("items.size"), i => page.text_at("items.{i}.id"))
}
