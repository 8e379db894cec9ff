// Files the soundings that boats post.
import uuid { Uuid }
import ../sounding { Measurement, Sounding, SoundingWithId, no_zone }
import ../state { State }
import ../tide_rules { has_true_tide, is_up_to_date, misses_no_sounding }
import ./correction
import ./filing

// Files the measurements that are new, and returns the ids of all of them.
pub fn add(edit state: State, measurements: [Measurement], now: Moment) -> List<Uuid> {
  claim result.size == measurements.size
  claim every i, id in result {
    id == measurements[i].id() and state.soundings.row(id) is not none
  }

  // One that's sent again changes nothing, and the rest are saved as they were measured.
  claim every id: Uuid {
    if (old state).soundings.row(id) is some(was) {
      state.soundings.row(id) == was
    } else if state.soundings.row(id) is some(new) {
      is_new(id, new, measurements, result, state)
    } else {
      true
    }
  }

  claim if misses_no_sounding(old state) { misses_no_sounding(state) }

  stations = state.stations.all().to_list()
  ids = measurements.map(measured => measured.id())
  var added = List<SoundingWithId>()
  for i, measured in measurements {
    invariant every (id, new) in added {
      state.soundings.row(id) is none and is_new(id, new, measurements, ids, state)
    }

    invariant every j in 0..i {
      state.soundings.row(ids[j]) is not none or added.any(it => it.0 == ids[j])
    }

    if state.soundings.has(ids[i]) { continue }
    added.push(
      (ids[i], correction.with_tide(Sounding { measured, zone: no_zone }, stations, state))
    )
  }

  filing.save(edit state, added, now)
  ids
}

spec fn is_new(id: Uuid, new: Sounding, sent: [Measurement], ids: [Uuid], state: State) -> Bool {
  (any i in 0..sent.size { ids.get(i) == id and sent[i] == new.measured })
    and new.verdict is none
    and is_up_to_date(new, state.stations, state.levels)
    and (new.tide is none or has_true_tide(new, state))
}
