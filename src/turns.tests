import sim

with Writers = Line.new()

// Comes at the second `start`, works for 10 s, and returns the second at which its turn came.
fn second_of_turn(length: Length, start: Int) -> Int {
  began = Clock.monotonic()
  _ = tasks.sleep(1s * start)
  in_turn(length, () => {
    waited = Clock.monotonic() - began
    _ = tasks.sleep(10s)
    waited.seconds()
  })
}

test "short changes go together, and a long one goes alone, in the order that they came" {
  lengths: List<Length> = [:short, :short, :long, :short, :short, :long, :long]
  expect tasks.map_index(lengths.size, i => second_of_turn(lengths[i], i))
    == [0, 1, 11, 21, 21, 31, 41]
}

test "a writer that runs out of time, fails or panics gives up its place" {
  (_, status) = tasks.all(
    () => second_of_turn(:short, 0),
    () => tasks.limit_waits(5s, () => second_of_turn(:long, 1) catch e { e.status }),
  )

  expect status == 503 and second_of_turn(:long, 0) == 0

  in_turn<()>(:long, () => fail error.not_found()) catch _ {}
  sim.allow_panics(1)
  tasks.isolated(() => in_turn<()>(:long, () => panic("a bug"))) catch _ {}
  expect second_of_turn(:long, 0) == 0
}

test "background work stops for a long change, and then starts again" {
  began = Clock.monotonic()
  var runs = List<(Int, Int)>()
  (_, turn) = tasks.race(
    () => between_long_changes(() => {
      start = (Clock.monotonic() - began).seconds()
      _ = tasks.sleep(forever)
      runs.push((start, (Clock.monotonic() - began).seconds()))
    }),
    () => {
      second = second_of_turn(:long, 3) catch e { panic("{e}") }
      _ = tasks.sleep(7s)
      second
    },
  )

  expect turn == 3 and runs == [(0, 3), (13, 20)]
}
