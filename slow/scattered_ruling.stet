// Runs test/largest_ruling.stet with each sounding in a cell of its own, 100 m from the next. That
// ruling takes well over the 10 s for which the store lets another writer wait. After `stet build`:
//
//     PROGRAM=tmp/main DATA=$(mktemp -d) PORT=8099 URL=http://127.0.0.1:8099 \
//       stet run slow/scattered_ruling.stet
import /test/largest_ruling

fn main() { largest_ruling.reject_and_undo(step: 0.000999) }
