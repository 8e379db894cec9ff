import server/scenarios
import ./scenes { Ping, june_ping, next_day_ping, with_bay, with_old_survey }

with scenarios

const south_alone = "south=50.5&west=-4.5&north=50.501&east=-4.4"

test "soundings are listed by boat, group, sensor depth, time and area" {
  with_old_survey((bay, survey) => {
    deeper = bay.as_boat("skua").sound_and_settle(next_day_ping)
    petrels = [survey.south, survey.middle, survey.wreck].sorted()
    expect bay.selected("boat=petrel").sorted() == petrels
    expect bay.selected("boat=petrel&group=flagged") == [survey.south]
    expect bay.selected("boat=petrel&since=2026-06-01T12:15:00Z").sorted() == petrels
    expect bay.selected("boat=petrel&since=2026-06-01T12:15:00.000001Z").is_empty()
    expect bay.selected("boat=petrel&before=2026-06-01T12:15:00Z").is_empty()
    expect bay.selected("boat=petrel&before=2026-06-01T12:15:00.000001Z").sorted() == petrels
    expect bay.selected(south_alone).sorted() == [survey.south, deeper].sorted()
    expect bay.selected("boat=skua&sensor_depth=0.0") == [deeper]
    expect bay.selected("boat=skua&sensor_depth=0.001").is_empty()
    expect bay.selected("boat=pet").is_empty()
  })
}

test "a selection that's partial, misspelled, blank or too wide is refused" {
  with_bay(bay => {
    for query in [
      "boat=petrel&south=50",
      "boat=petrel&south=50&west=-5&north=51",
      "south=51&west=-5&north=50&east=-4",
      "south=50&west=180&north=51&east=-4",
      "group=flagged&baot=skua",
      "group=flagged&baot",
      "group=flagged&boat=",
      "group=flagged&boat=skua&boat=petrel",
      "group=&boat=skua",
      "group=lost",
      "since=2026-06-01T12:15:00Z",
      "sensor_depth=0",
      "",
      "boat=petrel&since=2026-06-01T12:15:00Z&before=2026-06-01T12:15:00Z",
      "boat=petrel&since=2026-06-02T12:15:00Z&before=2026-06-01T12:15:00Z",
    ] {
      expect (query, bay.hydrographer.get("/soundings?{query}").status()) == (query, 400)
    }
  })
}

test "an area may cross the 180th meridian" {
  with_bay(bay => {
    ids = ["179.5", "180", "-179.5", "-179", "0"].map(longitude => bay.sound(Ping { longitude }))
    expect bay.selected("south=50&west=179.5&north=51&east=-179").sorted() == ids[..3].sorted()
  })
}

test "pages have each match once, whatever its status, though rulings come between them" {
  query = each("boat=petrel", "south=50&west=-5&north=51&east=-4")
  with_old_survey((bay, survey) => {
    pending = bay.sound(Ping { ..june_ping, clock: "14:00" })
    _ = bay.rule(survey.middle, "reject")

    var listed = List<Text>(), cursor = ""
    loop {
      page = bay.hydrographer.get("/soundings?{query}&limit=1&from={cursor}")
      listed.push(page.text_at("items.0.id"))
      _ = bay.rule(page.text_at("items.0.id"), "resurvey")
      if page.json_at("next") == "null" { break }
      cursor = page.text_at("next")
    }

    expect listed.sorted() == [survey.south, survey.middle, survey.wreck, pending].sorted()
  })
}

test "those that were ruled singly are listed once each, however often and whatever their status" {
  with_old_survey((bay, survey) => {
    pending = bay.sound(Ping { ..june_ping, clock: "14:00" })
    _ = bay.rule_in_bulk("resurvey", `{"boat":"petrel"}`)
    for (id, verdict) in [
      (survey.south, "reject"),
      (survey.south, "accept"),
      (survey.middle, "reject"),
      (pending, "accept"),
    ] {
      expect bay.rule(id, verdict).status() == 200
    }

    var listed = List<Text>(), cursor = ""
    loop {
      page = bay.hydrographer.get("/soundings?group=ruled_singly&limit=1&from={cursor}")
      listed.push(page.text_at("items.0.id"))
      _ = bay.rule(page.text_at("items.0.id"), "resurvey")
      if page.json_at("next") == "null" { break }
      cursor = page.text_at("next")
    }

    expect listed.sorted() == [survey.south, survey.middle, pending].sorted()
    expect bay.preview("reject", `{"group":"ruled_singly"}`).int_at("spared") == 3
    expect bay.selected("group=ruled_singly&{south_alone}&before=2026-06-01T13:00:00Z")
      == [survey.south]
  })
}
