// Sends actions to the whole server, and compares what a chart maker is sent with the model.
import json { Json }
import uuid { Uuid }
import server/scenarios { Reply, TestClient, power_loss, start, wait }
import ../bulk
import ../cell { Cell, Zoom }
import ../geo { Area, Degrees }
import ../selection { Selection }
import ../sounding { Measurement, Verdict }
import ../tide { Meters }
import ./model { CellFacts, ChartUnit, Model, Row }
import ./world { Action, Ping, World, Zones }

pub data Callers { hydrographer: TestClient, boat: TestClient, left: TestClient, right: TestClient }

data SentSounding is Json { time: Moment, latitude: Degrees, longitude: Degrees, depth: Meters }
data SentSoundings is Json { sensor_depth: Meters, soundings: List<SentSounding> }
data Receipt is Json { ids: List<Uuid> }
data SentLevel is Json { time: Moment, level: Meters }
data SentLevels is Json { levels: List<SentLevel> }
data SentZone is Json { zone: Area }

pub fn Callers.send(self, edit model: Model, action: Action) {
  world = model.world
  var ids = List<Uuid>(), bulk_id: Text? = none
  match action {
    :sound([]) | :levels(_, []) => {}  // The routes refuse an empty batch.
    :sound(pings) => ids = @post_soundings(world, pings)
    :levels(station, sent) => {
      levels = sent.map(((tick, choice)) => {
        (time, level) = world.reading(tick, choice)
        SentLevel { time, level }
      })

      client = if station == :left { @left } else { @right }
      expect client.post("/water-levels", json.encode(SentLevels { levels })).status() == 204
    }
    :rule(which, verdict) => if model.chosen(which) is some(id) {
      body = json.object().put("verdict", verdict.name).finish()
      expect @hydrographer.post("/soundings/{id}/rulings", body).status() == 200
    }
    :bulk(pick, verdict) => bulk_id = @rule_in_bulk(verdict, world.selection(pick))
    :undo(which) => if model.chosen_bulk(which) is some(id) {
      expect @hydrographer.post("/bulk-rulings/{id}/undo", `{"reason":"a good log"}`).status()
        == 200
    }
    :zones(zones) => @put_zones(model, zones)
    :work => {
      power_loss()  // The work has to go on by itself.
      start([])
    }
  }

  model.follow(action, ids, bulk_id)
}

fn Callers.post_soundings(self, world: World, pings: [Ping]) -> List<Uuid> {
  soundings = pings.map(ping => {
    Measurement { time, position, depth, .. } = world.measurement(ping)
    SentSounding { time, latitude: position.latitude, longitude: position.longitude, depth }
  })

  body = json.encode(SentSoundings { sensor_depth: Meters.units(world.sea.sensor), soundings })
  json.decode<Receipt>(@boat.post("/soundings", body).body).ids
}

fn Callers.preview(self, verdict: Verdict, select: Selection) -> Reply {
  proposal = json.object().put("verdict", verdict).put("select", select).finish()
  @hydrographer.post("/bulk-rulings/preview", proposal)
}

fn Callers.rule_in_bulk(self, verdict: Verdict, select: Selection) -> Text? {
  globe = @hydrographer.get("/grid?zoom=0&south=-90&west=-180&north=90&east=180")
  was_settled = globe.json_at("is_settled") == "true"
  fingerprint = @preview(verdict, select).text_at("fingerprint")
  var order = bulk.Order { verdict, select, fingerprint, reason: "a bad log" }
  var made = @hydrographer.post("/bulk-rulings", json.encode(order))
  if made.status() == 409 {
    // That's right only if a tide came in between. Once the work is done, no other can.
    expect made.text_at("error") == "selection_changed" and not was_settled
    wait(5s)
    order.fingerprint = @preview(verdict, select).text_at("fingerprint")
    expect order.fingerprint != fingerprint
    made = @hydrographer.post("/bulk-rulings", json.encode(order))
  }

  if made.status() == 201 { return made.text_at("id") }
  expect made.text_at("error") == "nothing_selected"
  none
}

fn Callers.put_zones(self, model: Model, zones: Zones) {
  wait(5s)  // The tide that a sounding keeps depends on the work that was done by then.

  // The zone that shrinks goes first, or they'd overlap.
  var drawn = model.world.place.zones(zones)
  if zones.border > (model.zones?.border else 0) { drawn.reverse() }
  for (station, zone) in drawn {
    body = json.encode(SentZone { zone })
    expect @hydrographer.put("/stations/{station.name}", body).status() == 200
  }
}

data ShownCell {
  x: Int,
  y: Int,
  south: F64,
  west: F64,
  least_depth: Meters?,
  chart_depth: Int?,
  shallowest_sounding: Uuid?,
  coverage: F64,
  needs_survey: List<Text>,
  soundings: Int,
  pending: Int,
  flagged: Int,
  rejected: Int,
}

data ShownGrid is Json {
  cell_width: F64,
  cell_height: F64,
  is_settled: Bool,
  cells: List<ShownCell>,
}

pub fn compare_grid(reader: TestClient, model: Model, zoom: Zoom) {
  place = model.world.place
  north = if place == :north_pole { Degrees(90) } else { place.latitude(2) - 0.000000001 }
  east = place.longitude(1) + 0.000000001
  area = "south={place.latitude(-2)}&west={place.longitude(-2)}&north={north}&east={east}"
  path = "/grid?zoom={zoom}&{area}&min_coverage=0.5"
  grid = json.decode<ShownGrid>(reader.get(path).body)

  expect grid.is_settled
  expect grid.cell_width * F64(1 << zoom) == 360.0 and grid.cell_height * F64(1 << zoom) == 180.0
  expect grid.cells.map(shown => Cell { zoom, x: shown.x, y: shown.y }) == place.cells(zoom)
  right = place.cells(zoom).map(cell => model.cell(cell))
  for i, shown in grid.cells {
    expect (shown.west + 180.0) / grid.cell_width == F64(shown.x)
    expect (shown.south + 90.0) / grid.cell_height == F64(shown.y)
    compare_shown(shown, right[i])
  }

  for unit in ChartUnit.all {
    charted = json.decode<ShownGrid>(reader.get("{path}&chart_unit={unit.name}").body)
    cells = charted.cells.map(shown => ShownCell { ..shown, chart_depth: none })
    expect ShownGrid { ..charted, cells } == grid
    for i, shown in charted.cells { expect right[i].has_figure(shown.chart_depth, unit) }
  }
}

fn compare_shown(shown: ShownCell, right: CellFacts) {
  expect shown.least_depth?.units == right.shallowest.depth
  expect right.shallowest.may_show(shown.shallowest_sounding)
  expect shown.soundings == right.soundings and shown.pending == right.pending
  expect shown.flagged == right.flagged and shown.rejected == right.rejected
  expect shown.coverage * F64(right.finest_cells) == F64(right.covered_cells)
  expect shown.needs_survey == right.needs_survey()
}

data Listed { id: Uuid }
data ShownList is Json { items: List<Listed> }

pub fn compare_list(reader: TestClient, group: Str, rows: [Row]) {
  reply = reader.get("/soundings?group={group}&limit=1000")
  expect reply.status() == 200
  listed = json.decode<ShownList>(reply.body).items.map(item => item.id)
  expect listed.sorted() == rows.map(row => row.id).sorted()
}
