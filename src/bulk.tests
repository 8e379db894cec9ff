import ./previews { preview }
import ./samples { measurement, noon }
import ./survey/uploads
import ./tide { MeasuredDepth }

const petrels = Selection { boat: "petrel" }

fn sound(edit state: State, depth: MeasuredDepth) -> Uuid {
  uploads.add(edit state, [measurement(depth)], noon)[0]
}

// Returns the code that `call` fails with, or "".
fn refusal(call: fn() fails error.Error) -> Text {
  call() catch e { return "{e.code}" }
  ""
}

test "the limit is on the soundings that are taken, and comes before the fingerprint" {
  var state = State {}
  ids = [sound(edit state, 1), sound(edit state, 2)]
  fingerprint = preview(state, :reject, petrels, limit: 2).fingerprint
  order = Order { verdict: :reject, select: petrels, fingerprint, reason: "a bad log" }

  _ = sound(edit state, 3)
  expect refusal(() => { _ = preview(state, :reject, petrels, limit: 2) }) == "too_many_soundings"
  expect refusal(() => { _ = rule(edit state, "1", order, "hana", noon, limit: 2) })
    == "too_many_soundings"

  _ = record.rule(edit state, ids[0], Ruling {
    verdict: :accept,
    reason: "",
    hydrographer: "hana",
    time: noon,
  })

  expect preview(state, :reject, petrels, limit: 2).spared == 1
}
