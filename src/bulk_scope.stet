// Says which soundings a bulk ruling takes, and which an undo rejects. A change and its preview
// both go by this, so that they agree.
import codec
import error
import json
import sha256
import uuid { Uuid }
import ./selection { Selection }
import ./sounding { Sounding, Verdict }
import ./state { BulkRuling, BulkRulings, State, Undo }
import ./verdicts

pub const max_soundings = 200_000

// The soundings that match are taken, unless they've been ruled on singly.
pub data Reach { taken: List<Uuid>, spared: Int }

pub spec fn takes(state: State, select: Selection, id: Uuid) -> Bool {
  state.soundings.row(id) is some(found)
    and select.selects(id, found, state.rulings)
    and not verdicts.any_ruling_is_single(state.rulings, id)
}

pub fn reach(state: State, select: Selection, limit: Size) -> Reach {
  claim if succeeds {
    result.taken.size <= limit
      and every id: Uuid { result.taken.has(id) == takes(state, select, id) }
  }

  matching = select.ids_in(state)
  taken = matching.filter(id => not verdicts.is_ruled_singly(state.rulings, id))
  if taken.size > limit {
    fail error.bad_request(
      "A bulk ruling may take {with_commas(limit)} soundings. Select fewer.",
      code: "too_many_soundings",
    )
  }

  Reach { taken, spared: matching.size - taken.size }
}

// An error's message can hold numbers, but not the text that `Int.with_commas` returns.
fn with_commas(n: Size) -> error.Sentence {
  var rest = n, groups: error.Sentence = ""
  while rest >= 1_000 {
    groups = ",{rest / 100 % 10}{rest / 10 % 10}{rest % 10}{groups}"
    rest /= 1_000
  }

  "{rest}{groups}"
}

pub fn stored(state: State, id: Uuid) -> Sounding {
  state.soundings.get(id) else panic("a sounding that's taken is there")
}

// It stands for the verdict, and for each sounding with its depth and its own verdict. The ids are
// sorted, so that it makes no difference how they were found.
pub fn fingerprint(state: State, verdict: Verdict, ids: [Uuid]) -> Text {
  var hash = sha256.Sha256.new()
  hash.add("{verdict.name} ")
  for id in ids.sorted() {
    found = stored(state, id)
    hash.add(id.bytes())
    hash.add("{json.encode(found.depth())} {json.encode(found.verdict)} ")
  }

  codec.hex(hash.digest())
}

// Returns the bulk ruling as it would be once it's undone.
pub fn as_undone(bulks: BulkRulings, id: Str, undone: Undo) -> BulkRuling {
  ruling = error.found(bulks.get(id))
  if ruling.undone is not none {
    fail error.conflict("That ruling has already been undone.", code: "already_undone")
  }

  BulkRuling { ..ruling, undone }
}

// Whether the sounding isn't rejected, and would be if that bulk ruling had never been made.
pub spec fn undo_rejects(state: State, bulk_id: Str, id: Uuid) -> Bool {
  state.soundings.row(id) is some(found)
    and found.verdict != :reject
    and verdicts.was_taken_by(state.rulings, bulk_id, id)
    and any number: Int {
      given_without(state, bulk_id, id, number) == :reject and every later: Int {
        if later > number { given_without(state, bulk_id, id, later) is none }
      }
    }
}

spec fn given_without(state: State, bulk_id: Str, id: Uuid, number: Int) -> Verdict? {
  if state.rulings.row((id, number))?.bulk_ruling is some(its) and its == bulk_id { return none }
  verdicts.given(state.rulings, state.bulk_rulings, id, number)
}

// `bulks` are the state's bulk rulings, once this one is undone.
pub proof fn rejects_by_the_record(state: State, bulks: BulkRulings, bulk_id: Str, id: Uuid) {
  require bulks.differs_only_at(state.bulk_rulings, bulk_id), bulks.row(bulk_id)?.undone is not none
  claim undo_rejects(state, bulk_id, id)
    == (state.soundings.row(id) is some(found)
      and found.verdict != :reject
      and verdicts.was_taken_by(state.rulings, bulk_id, id)
      and verdicts.is_standing(:reject, state.rulings, bulks, id))
}
