// Starts the server on data folders that earlier builds wrote.
import server/scenarios { Reply, kill, set_disk_fault, start, wait }
import ./scenes { Bay, admin, cell_path, new_bay, new_client, with_saved_data }

with scenarios

// From commit 31aa11f. Bay's level of 1 corrected a 4 m sounding, its zone was redrawn without it,
// and it revised the level to 3. The settled grid gave 3 m.
const stale_tide = embed "../test/old_data/stale_tide/"

// From commit 9ec14ad. Bay's zone was drawn last, and passed over a 3 m shoal from 1990. The
// settled grid gave 11 m, from a sounding of 2026.
const pending_shoal = embed "../test/old_data/pending_shoal/"

// From commit 460074c. Of petrel's three soundings, the wreck was accepted and one was rejected.
const single_rulings = embed "../test/old_data/single_rulings/"
const wreck = "3f252c7f-0d0b-88c3-8fab-a169d64e391c"

// From commit 31c3fc9. Petrel posted depths 11, 12 and 13 with sensor depth 5. Singly, the first
// was accepted and the second rejected.
const spared = embed "../test/old_data/spared/"

const spared_log: List<Text> = [
  "d6d99d24-00b8-8a5c-bf81-d4494d306432",
  "e6ecc90a-dedd-89eb-ac91-e28826a18b51",
  "e78655a5-d06b-89dc-8fbe-0a4149b82fed",
]

// From commit 685e77e. Tern posted depth 21, and petrel depth 3. Petrel's was rejected in bulk, and
// that was undone. These are that build's list of bulk rulings, and its next preview's fingerprint.
const undone = embed "../test/old_data/undone/"

const undone_list = `{"items":[{"id":"06647a13df935877ea7b590fe503b3d9","verdict":"reject",`
  + `"select":{"boat":"petrel"},"reason":"a bad log","hydrographer":"hana",`
  + `"time":"2027-01-07T12:35:42.471Z","soundings":1,"undone":{"hydrographer":"hana",`
  + `"time":"2027-01-07T12:35:42.496Z","reason":"the log was right"}}],"next":null}`

const undone_fingerprint = "3860fe031e598875f1526f2d5c4a2f1c5bfe78b8d91366350053b99857b37c8c"

// Its `next` after the first of the two flagged soundings.
const undone_cursor = "2exjeqEWox8zM6Mx9J-Al5UyF0yeL4u2qCrC35mJzrbt"

// From commit 685e77e, with each sweep made to stall after one sounding. Bay had the level 1 every
// ten minutes from 12:00 to 12:30, and revised 12:20 and then 12:10 to 3. That left two sweeps,
// which meet among three soundings of 12:15. The later one ends with a sounding just before 12:30.
const mid_sweep = embed "../test/old_data/mid_sweep/"

// Asks for the shoal's cell until a reply passes. The server may not be listening at first.
fn first_grid(passes: fn(Reply) -> Bool) -> Reply {
  for _ in 0..10_000 {
    reply = admin().get(cell_path(10))
    if reply.end is :status(200) and passes(reply) { return reply }
    wait(20ms)
  }

  panic("there was no such grid")
}

fn is_settled(grid: Reply) -> Bool { grid.json_at("is_settled") == "true" }

test "a saved tide that's stale is put right and listed, at the first start only" {
  with_saved_data(stale_tide, () => {
    set_disk_fault(:slow(200ms))  // Or a repair would be over before the first request.
    start([])
    expect not is_settled(first_grid(_ => true))
    settled = first_grid(is_settled)
    expect settled.json_at("cells.0.least_depth") == "1.000"

    listed = new_client("chart_maker", "cato").get("/soundings?group=out_of_zone")
    expect listed.int_at("items.size") == 1
    expect listed.text_at("items.0.id") == settled.text_at("cells.0.shallowest_sounding")

    kill()
    start([])
    expect is_settled(first_grid(_ => true))
  })
}

test "a saved shoal that a zone passed over is corrected, whatever fails at the first start" {
  with_saved_data(pending_shoal, () => {
    simulate(() => {
      start([])
      wait(1s)  // The repair is done in this time.
    })

    settled = first_grid(is_settled)
    expect settled.json_at("cells.0.least_depth") == "3.000"
    expect settled.int_at("cells.0.pending") == 0 and settled.int_at("cells.0.flagged") == 2
  })
}

// Starts the server, and waits for it to settle.
fn start_bay() -> Bay {
  start([])
  _ = first_grid(is_settled)
  new_bay()
}

test "rulings that were saved before there were bulk ones count as single" {
  with_saved_data(single_rulings, () => {
    bay = start_bay()
    history = bay.hydrographer.get("/soundings/{wreck}/rulings")
    expect history.int_at("items.size") == 1 and history.text_at("items.0.reason") == "a wreck"
    expect history.json_at("items.0.bulk_ruling") == "null"
    expect history.json_at("items.0.is_undone") == "false"

    preview = bay.preview("reject", `{"boat":"petrel"}`)
    expect preview.int_at("soundings") == 1 and preview.int_at("spared") == 2

    id = bay.rule_in_bulk("reject", `{"boat":"petrel"}`)
    expect bay.listed("rejected").size == 2 and bay.look_up(wreck).text_at("verdict") == "accept"
    expect bay.undo(id).status() == 200 and bay.listed("rejected").size == 1
  })
}

test "the soundings that a bad log's rejection spares are listed, though their rulings are old" {
  with_saved_data(spared, () => {
    bay = start_bay()
    query = "group=ruled_singly&boat=petrel&sensor_depth=5"
    expect bay.selected(query).sorted() == spared_log[..2]

    _ = bay.rule_in_bulk("reject", `{"boat":"petrel"}`)
    expect bay.listed("rejected").sorted() == spared_log[1..]
    expect bay.selected(query).sorted() == spared_log[..2]

    preview = bay.preview("reject", `{"group":"ruled_singly"}`)
    expect preview.int_at("soundings") == 0 and preview.int_at("spared") == 2

    _ = bay.rule(spared_log[2], "accept")
    expect bay.selected(query).sorted() == spared_log
  })
}

test "a saved undo stands, and a fingerprint from before the upgrade still fits" {
  with_saved_data(undone, () => {
    start([])
    expect is_settled(first_grid(_ => true))
    bay = new_bay()
    listed = bay.hydrographer.get("/bulk-rulings")
    expect bay.least_depth() == "2.000" and listed.body == undone_list
    expect bay.undo(listed.text_at("items.0.id")).status() == 409

    expect bay.order("reject", `{"boat":"petrel"}`, undone_fingerprint).status() == 201
    expect bay.least_depth() == "20.000"
  })
}

test "a group's list goes on from a cursor that was given before the upgrade" {
  with_saved_data(undone, () => {
    bay = start_bay()
    flagged = bay.listed("flagged")
    expect flagged.size == 2 and bay.selected("group=flagged&from={undone_cursor}") == flagged[1..]
  })
}

test "sweeps that were saved unfinished go on to their ends" {
  with_saved_data(mid_sweep, () => {
    bay = start_bay()
    tides = bay.selected("boat=petrel").map(id => bay.look_up(id).json_at("tide.level"))
    expect tides.sorted() == ["1.001", "2.000", "3.000", "3.000", "3.000"]
  })
}
