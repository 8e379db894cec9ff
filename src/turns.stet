// Has every other writer wait here while a long change is made. The store drops a change that has
// kept another waiting for 10 s, so a large bulk ruling could never be saved while boats posted.
import error
import tasks
import server/http { Request, Response, SignedIn }
import server/saved_state { Edit }
import ./state { State, database }

// Short changes go together, and a long one goes alone. None passes a long one that came first.
type Length = short | long
data Place { id: tasks.Notify, length: Length }

pub port type Line { places: List<Place> = [] }
pub locked port Writers = Line

pub fn Line.new() -> Line { Line {} }

const moved = tasks.Notify.new()

internal fn Line.join(edit self, id: tasks.Notify, length: Length) {
  @places.push(Place { id, length })
  if length == :long { moved.wake_all() }
}

internal fn Line.leave(edit self, id: tasks.Notify) {
  if @has_long_change() { moved.wake_all() }  // Otherwise nobody is waiting.
  @places.retain(place => place.id != id)
}

internal fn Line.is_turn_of(self, id: tasks.Notify) -> Bool {
  for i, place in @places {
    if place.id == id { return place.length == :short or i == 0 }
    if place.length == :long { return false }
  }

  false
}

internal fn Line.has_long_change(self) -> Bool { @places.any(place => place.length == :long) }

// The place is given up however its task ends.
unique type Ticket { id: tasks.Notify } cleanup Writers.leave(id)

fn in_turn<T: Owned>(length: Length, work: fn() -> T fails error.Error) -> T {
  ticket = Ticket { id: tasks.Notify.new() }
  Writers.join(ticket.id, length)
  if not moved.wait_until(() => Writers.is_turn_of(ticket.id)) {
    fail error.new(503, "it waited too long for a bulk ruling or an undo")
  }

  work()
}

// Routes call these two in place of `database.write`.
pub inline fn write(
  request: Request,
  by: SignedIn<Text>,
  change: Edit<State, Response>,
) -> Response {
  in_turn(:short, () => database.write(request, by, change))
}

pub inline fn write_alone(
  request: Request,
  by: SignedIn<Text>,
  change: Edit<State, Response>,
) -> Response {
  in_turn(:long, () => database.write(request, by, change))
}

// Cancels `work` for each long change, and starts it again afterward.
pub fn between_long_changes(work: fn()) {
  while not tasks.is_canceled() {
    in_turn(:short, () => {
      _ = tasks.race(work, () => moved.wait_until(() => Writers.has_long_change()))
    }) catch _ {
      return
    }  // The server is stopping.
  }
}
