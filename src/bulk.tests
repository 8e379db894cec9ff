import ./geo { Position }
import ./sounding { Measurement }
import ./tide { Meters }

const noon = Moment.from_seconds(1_800_000_000)
const petrels = Selection { boat: "petrel" }

fn sound(edit state: State, depth: Int) -> Uuid {
  position = Position { latitude: 50.5, longitude: -4.5 }
  measured = Measurement {
    boat: "petrel",
    time: noon,
    position,
    depth: Meters(depth),
    sensor_depth: 0,
  }

  survey.add(edit state, [measured], noon)[0]
}

// Returns the code that `call` fails with, or "".
fn refusal(call: fn() fails error.Error) -> Text {
  call() catch e { return "{e.code}" }
  ""
}

test "the limit is on the soundings that are taken, and comes before the fingerprint" {
  var state = State {}
  ids = [1, 2].map(depth => sound(edit state, depth))
  fingerprint = preview(state, :reject, petrels, limit: 2).fingerprint
  order = Order { verdict: :reject, select: petrels, fingerprint, reason: "a bad log" }

  _ = sound(edit state, 3)
  expect refusal(() => { _ = preview(state, :reject, petrels, limit: 2) }) == "too_many_soundings"
  expect refusal(() => { _ = rule(edit state, "1", order, "hana", noon, limit: 2) })
    == "too_many_soundings"

  _ = survey.rule(edit state, ids[0], Ruling {
    verdict: :accept,
    reason: "",
    hydrographer: "hana",
    time: noon,
  })

  expect preview(state, :reject, petrels, limit: 2).spared == 1
}
