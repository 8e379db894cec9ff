import server/scenarios
import ./scenes { Ping, ping_a, with_old_survey }

with scenarios

const petrel = `{"boat":"petrel"}`
const old_bay = `{"south":50,"west":-5,"north":51,"east":-4,"before":"2026-06-02T00:00:00Z"}`

test "a preview shows the wreck and the cells that would be emptied, and changes nothing" {
  with_old_survey((bay, survey) => {
    _ = bay.sound_as_skua("13")
    grid = bay.cell_at(0).body
    first = bay.preview("reject", old_bay)
    expect first.int_at("soundings") == 3 and first.int_at("spared") == 0
    expect first.json_at("shallowest") == bay.look_up(survey.wreck).body
    expect first.int_at("emptied_cells") == 2 and bay.cell_at(0).body == grid
    expect bay.preview(each("accept", "resurvey"), old_bay).int_at("emptied_cells") == 0

    _ = bay.rule(survey.wreck, "accept")
    second = bay.preview("reject", old_bay)
    expect second.int_at("soundings") == 2 and second.int_at("spared") == 1
    expect second.json_at("shallowest.depth") == "10.000" and second.int_at("emptied_cells") == 1
  })
}

test "a preview counts a pending sounding, which is never its shallowest" {
  with_old_survey((bay, _) => {
    _ = bay.sound(Ping { ..ping_a, clock: "14:00", depth: "3" })
    all = bay.preview("reject", petrel)
    expect all.int_at("soundings") == 4 and all.json_at("shallowest.depth") == "4.000"
    expect all.int_at("emptied_cells") == 3

    pending = bay.preview("reject", `{"group":"pending"}`)
    expect pending.int_at("soundings") == 1 and pending.json_at("shallowest") == "null"
    expect pending.int_at("emptied_cells") == 0
  })
}

test "a fingerprint stands for a verdict and the soundings, however they were selected" {
  with_old_survey((bay, survey) => {
    for latitude in ["50.1", "50.2", "50.3", "50.4"] {
      _ = bay.sound(Ping { ..ping_a, clock: "14:00", latitude })
    }

    by_group = bay.fingerprint("reject", `{"group":"pending"}`)
    expect by_group == bay.fingerprint("reject", `{"boat":"petrel","since":"2026-06-01T13:00:00Z"}`)
    expect by_group != bay.fingerprint("accept", `{"group":"pending"}`)

    // One leaves and one comes, so there are as many as before.
    earlier = bay.fingerprint("reject", petrel)
    _ = bay.rule(survey.b, "accept")
    _ = bay.sound(Ping { ..ping_a, depth: "3" })
    expect bay.fingerprint("reject", petrel) != earlier
  })
}

test "a preview's selection is refused as a list's is" {
  with_old_survey((bay, _) => {
    for select in [
      `{}`,
      `{"since":"2026-06-01T12:15:00Z"}`,
      `{"boat":"petrel","south":50}`,
      `{"group":"flagged","baot":"skua"}`,
      `{"group":"flagged","boat":null}`,
      `{"boat":"petrel","limit":1}`,
      `{"boat":"petrel","since":"2026-06-01T12:15:00Z","before":"2026-06-01T12:15:00Z"}`,
    ] {
      expect (select, bay.preview("reject", select).status()) == (select, 400)
    }
  })
}
