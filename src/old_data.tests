// Starts the server on data folders that earlier builds wrote.
import server/scenarios { Reply, kill, start, wait }
import ./scenes { admin, new_client, with_saved_data }

with scenarios

// From commit 31aa11f. Bay's level of 1 corrected a 4 m sounding, its zone was redrawn without it,
// and it revised the level to 3. The settled grid gave 3 m.
const stale_tide = embed "../test/old_data/stale_tide/"

// From commit 9ec14ad. Bay's zone was drawn last, and passed over a 3 m shoal from 1990. The
// settled grid gave 11 m, from a sounding of 2026.
const pending_shoal = embed "../test/old_data/pending_shoal/"

fn grid() -> Reply {
  admin().get("/grid?zoom=10&south=50.5&west=-4.5&north=50.51&east=-4.49")
}

fn first_settled_grid() -> Reply {
  for _ in 0..1_000 {
    reply = grid()
    if reply.json_at("is_settled") == "true" { return reply }
    wait(100ms)
  }

  panic("the grid didn't settle")
}

test "a saved tide that's stale is put right and listed, at the first start only" {
  with_saved_data(stale_tide, () => {
    start([])
    expect grid().json_at("is_settled") == "false"
    settled = first_settled_grid()
    expect settled.json_at("cells.0.least_depth") == "1.000"

    listed = new_client("chart_maker", "cato").get("/soundings?group=out_of_zone")
    expect listed.int_at("items.size") == 1
    expect listed.text_at("items.0.id") == settled.text_at("cells.0.shallowest_sounding")

    kill()
    start([])
    expect grid().json_at("is_settled") == "true"
  })
}

test "a saved shoal that a zone passed over is corrected, whatever fails at the first start" {
  with_saved_data(pending_shoal, () => {
    simulate(() => {
      start([])
      wait(1s)  // The repair is done in this time.
    })

    settled = first_settled_grid()
    expect settled.json_at("cells.0.least_depth") == "3.000"
    expect settled.int_at("cells.0.pending") == 0 and settled.int_at("cells.0.flagged") == 2
  })
}
