// Rejects 200,000 soundings at once and undoes that, with reads, writes and kills meanwhile.
import exec
import json { Json }
import tasks
import web
import ./api { Degrees, Sounding, bay_zone, globe, post_levels, post_soundings, set_zone }
import ./built_server { new_client, start }

const largest = 200_000
const noon = Moment.from_seconds(1_780_401_600)  // on 2026-06-02
const level_times = [noon, noon + 30m]

data Preview is Json { soundings: Int, fingerprint: Text }
data UndoPreview is Json { rejected: Int, restored: Int }
data Undo { reason: Text }
data Ruling is Json { id: Text, undone: Undo? }
data Rulings is Json { items: List<Ruling> }

// The survey's soundings are numbered from 0. They're in lines of 1,000, and `step` degrees apart.
fn survey(first: Int, count: Size, step: Degrees) -> List<Sounding> {
  List.filled_by(count, i => Sounding {
    time: noon + 15m,
    latitude: step * ((first + i) / 1_000) + 50,
    longitude: step * ((first + i) % 1_000) - 5,
    depth: 20,
  })
}

fn rejected(reader: web.Client) -> Int { globe(reader).cells[0].rejected }

// Returns the bulk ruling that stands, if there's one. The grid has to agree.
fn standing(reader: web.Client) -> Text? {
  id = reader.get_json<Rulings>("/bulk-rulings").items.first_where(it => it.undone is none)?.id
  if rejected(reader) != (if id is none { 0 } else { largest }) { panic("it's half done") }
  id
}

fn post(hydrographer: web.Client, path: Url, body: Str) -> web.SendResult {
  hydrographer.send(path, web.Request { method: "POST", body: :json(body), timeout: 10m })
}

// Reads and writes until it's canceled. No read may be held up, or see half of a change.
fn keep_busy(station: web.Client) {
  (reader, writer) = (web.Client { ..station, timeout: 3s }, web.Client { ..station, timeout: 1m })
  _ = tasks.race(
    () => while tasks.sleep(100ms) is not :canceled {
      count = rejected(reader) catch e {
        if tasks.is_canceled() { return }
        panic("a read wasn't answered: {e}")
      }

      if count != 0 and count != largest { panic("a read saw half of a change") }
    },
    // A write may give up after 30 s, but mustn't make the store drop the change.
    () => while tasks.sleep(100ms) is not :canceled {
      post_levels(writer, level_times, 1) catch _ {}
    },
  )
}

fn crash(take server: exec.Child) -> exec.Child {
  _ = exec.stop(server, :kill, 0s)
  start()
}

pub fn reject_and_undo(step: Degrees) {
  var server = start()
  (skua, station) = (new_client("boat", "skua"), new_client("station", "bay"))
  hana = new_client("hydrographer", "hana")
  set_zone(hana, "bay", bay_zone)
  post_levels(station, level_times, 1)
  for first in 0..largest by 1_000 { post_soundings(skua, survey(first, 1_000, step)) }

  proposal =
    json.object().put("verdict", "reject").object("select", json.object().put("boat", "skua"))
  preview = hana.post_json<Preview>("/bulk-rulings/preview", (copy proposal).finish())
  if preview.soundings != largest { panic("the preview's count is wrong") }
  order = (copy proposal)
    .put("fingerprint", preview.fingerprint)
    .put("reason", "x".repeat(4_000))
    .finish()

  // Each request is first cut short by a kill, and then sent again if it wasn't saved.
  _ = tasks.within(1s, () => post(hana, "/bulk-rulings", order))
  server = crash(server)
  if standing(hana) is none {
    (sent, _) = tasks.race(() => post(hana, "/bulk-rulings", order), () => keep_busy(station))
    if sent.status() != some(201) { panic("the ruling failed") }
    server = crash(server)
  }

  id = standing(hana) else panic("the ruling was lost")
  undo_preview = hana.get_json<UndoPreview>("/bulk-rulings/{id}/undo/preview")
  if undo_preview != (UndoPreview { rejected: 0, restored: largest }) {
    panic("the undo's preview is wrong")
  }

  reason = `{"reason":"the log was right"}`
  _ = tasks.within(1s, () => post(hana, "/bulk-rulings/{id}/undo", reason))
  server = crash(server)
  if standing(hana) is not none {
    (sent, _) =
      tasks.race(() => post(hana, "/bulk-rulings/{id}/undo", reason), () => keep_busy(station))
    if sent.status() != some(200) { panic("the undo failed") }
    server = crash(server)
  }

  if standing(hana) is not none { panic("the undo was lost") }

  post_soundings(skua, survey(largest, 1, step))
  for refused in [
    post(hana, "/bulk-rulings/preview", proposal.finish()),
    post(hana, "/bulk-rulings", order),
  ] {
    if not (refused is :response(reply)
        and reply.status == 400
        and reply.body.contains("too_many_soundings")) {
      panic("one more than the limit wasn't refused")
    }
  }

  _ = exec.stop(server, :kill, 0s)
}

// A very close survey, which is the quickest. slow/ has a scattered one.
fn main() { reject_and_undo(step: 0.000001) }
