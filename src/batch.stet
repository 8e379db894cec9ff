// What boats' and stations' uploads have in common.
import error
import server/http

// One change saves a whole batch, and other writers wait for it.
pub type Batch<T> = List<T> where 1 <= it.size <= 1_000, "must have 1 to 1,000 items"

pub const options = http.Options { max_body: 1 << 20, cpu: 1s }

// A time in the future comes from a wrong clock, and would be matched with the wrong tide. A few
// minutes are allowed for, since the wrong clock may be this server's.
pub fn check_time(field: Str, time: Moment, now: Moment) {
  if time > now + 5m {
    fail error.with_field(error.bad_request("is in the future"), field)
  }
}
