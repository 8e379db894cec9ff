# Shallowest Depth Grid

This is an HTTP service for a hydrographic office. Survey boats post their depth measurements, which are called soundings, and tide stations post water levels. The service corrects each sounding for the tide and the sensor's depth, and flags those that disagree with their neighbors, for a hydrographer to rule on. Chart makers then ask for a grid at any zoom, and each of its cells shows the shallowest reading inside it.

[NOTES.md](NOTES.md) lists the rules that must always hold, and [How sure it is](#how-sure-it-is) says which of them are proved and which are only tested.

## From soundings to a grid

Build the server, and start it with one admin:

    stet build
    ADMIN_TOKENS=root:choose-a-long-secret tmp/main

In another shell, issue a key to each caller, give the tide station a zone, and post three soundings and the levels around them. This needs curl 7.82 or later.

    api() { token=$1 route=$2; shift 2; curl -s -w '\n' -H "Authorization: Bearer $token" "127.0.0.1:8080$route" "$@"; }
    key() { api choose-a-long-secret /keys --json "{\"role\":\"$1\",\"name\":\"$2\"}" | sed 's/.*"token":"\([^"]*\)".*/\1/'; }
    hana=$(key hydrographer hana) cato=$(key chart_maker cato) boat=$(key boat petrel) station=$(key station bay)

    api $hana /stations/bay -X PUT --json '{"zone": {"south": 50, "west": -5, "north": 51, "east": -4}}'
    api $boat /soundings --json '{"sensor_depth": 0.5, "soundings": [
      {"time": "2026-06-01T12:15:00Z", "latitude": 50.5, "longitude": -4.5, "depth": 12.1},
      {"time": "2026-06-01T12:15:01Z", "latitude": 50.50001, "longitude": -4.5, "depth": 4},
      {"time": "2026-06-01T12:15:02Z", "latitude": 50.50002, "longitude": -4.5, "depth": 12}]}'
    api $station /water-levels --json '{"levels": [
      {"time": "2026-06-01T12:00:00Z", "level": 1}, {"time": "2026-06-01T12:30:00Z", "level": 2}]}'
    sleep 2

The chart maker's grid shows the shallow reading until the hydrographer rejects it:

    grid='/grid?zoom=10&south=50.5&west=-4.5&north=50.51&east=-4.49'
    api $cato "$grid"    # The least depth is 2.999, and one sounding is flagged.
    spike=$(api $hana '/soundings?group=flagged' | sed 's/.*"id":"\([^"]*\)".*/\1/')
    api $hana /soundings/$spike/rulings --json '{"verdict": "reject", "reason": "a school of fish"}'
    api $cato "$grid"    # Now it's 10.998.
    api $cato "$grid&chart_unit=decimeters"    # The figure to print is 109.

### Before you chart a grid

Check three things, since each can mean that there's less water than the grid shows:
- **`is_settled` should be true.** Until then, the service is still working out late tides and flags.
- **Look at each cell's `pending` count.** A settled grid can still have soundings that have no tide, and they add nothing to its depths, however shallow they are. `GET /soundings?group=pending` lists them.
- **Look at `GET /soundings?group=out_of_zone`.** Those soundings are in the grid, but their tide is from a station whose zone no longer holds them. The grid itself gives no sign of that.

Both lists take the grid's `south`, `west`, `north` and `east`. At a coarse zoom, widen that area to the edges of the cells.

### Replacing a bad log

Suppose that the sensor was really 1 m down, and not 0.5 m. The boat posts the log again with the right depth, which makes new soundings. Do that first, so that no cell is left empty meanwhile. Then preview a rejection of the old ones, look at what it would take, and rule with its fingerprint:

    api $boat /soundings --json '{"sensor_depth": 1, "soundings": [
      {"time": "2026-06-01T12:15:00Z", "latitude": 50.5, "longitude": -4.5, "depth": 12.1},
      {"time": "2026-06-01T12:15:02Z", "latitude": 50.50002, "longitude": -4.5, "depth": 12}]}'

    log='"verdict": "reject", "select": {"boat": "petrel", "sensor_depth": 0.5,
      "since": "2026-06-01T00:00:00Z", "before": "2026-06-02T00:00:00Z"}'
    preview=$(api $hana /bulk-rulings/preview --json "{$log}")
    echo "$preview"      # It takes 2 soundings, spares 1, and empties no cell.
    seen=$(echo "$preview" | sed 's/.*"fingerprint":"\([^"]*\)".*/\1/')
    ruling=$(api $hana /bulk-rulings --json "{$log, \"fingerprint\": \"$seen\", \"reason\": \"wrong sensor depth\"}" |
      sed 's/.*"id":"\([^"]*\)".*/\1/')
    api $cato "$grid"    # Now it's 11.498.
    api $hana '/soundings?group=ruled_singly&boat=petrel&sensor_depth=0.5'    # The one that it spared.

    api $hana /bulk-rulings/$ruling/undo/preview    # It would restore 2 soundings, and reject none.
    api $hana /bulk-rulings/$ruling/undo --json '{"reason": "0.5 m was right after all"}'
    api $cato "$grid"    # It's 10.998 again.

Look at the spared soundings yourself, by listing the same selection with `group=ruled_singly`. One that was accepted singly stays in the grid, with the wrong sensor depth. And a ruling doesn't carry over to a sounding's corrected copy, which is why the school of fish was left out of the new log.

## Running a server

`ADMIN_TOKENS` lists the admins as `name:token,name:token`. The server listens on `HOST` and `PORT` (127.0.0.1:8080), and saves its data in the folder `DATA` (data/).

**Memory.** The data is also held in memory. A million closely spaced soundings took 290 MB, and went in at over 20,000 a second. The limit is `STET_MEMORY`, or else the machine's memory. Leave some to spare, since a pending sounding takes more once it's corrected. Near the limit, uploads and rulings are refused, large grids may be too, and the background work stops with `is_settled` false. It goes on after a restart with more memory.

A large bulk ruling needs a much higher limit than its soundings do. These rulings took 200,000 soundings on a server that held no others, so add room for the rest of your data:

| The soundings were | It was refused with a `STET_MEMORY` of | It went through with | It took about |
|-|-|-|-|
| 10 cm apart | `400M` (507) and `560M` (500) | `620M` | 10 s |
| 2 m apart | `620M` (500) | `1G` | 15 s |
| Each alone in its cell, in one bay | `1G` (507) | `2G` | 35 s |
| Scattered over the globe | `2G` (507) | `3G` | 70 s |

A ruling that runs out of memory gets 507 `over_memory` or 500 `unsure`. That 500 means that it may have been saved, so look for it in `GET /bulk-rulings`. If it isn't there, restart the server with a higher limit and send the same request again, with the same `idempotency-key`. Or rule on a smaller selection at a time.

**Upgrades.** Data from any earlier version opens. Take a backup first, since an earlier version may refuse the data once this one has written to it.

If the data is from before there was an `out_of_zone` group, the first start works out every sounding's tide again in the background. That took about 12 s for 200,000 soundings. The server answers requests meanwhile, with `is_settled` false.

## The API

Send a key as a bearer token. Its role is `boat`, `station`, `hydrographer` or `chart_maker`, and "the office" below means the last two. Lengths are in meters, with up to 3 decimal places, and positions are in degrees, with up to 9. Times are RFC 3339.

| Route | Who | What it does |
|-|-|-|
| `POST /keys`, `GET /keys`, `DELETE /keys/:id` | admin | Issues, lists and revokes keys. A token is shown only once |
| `PUT /stations/:name` | hydrographer | Sets the `zone` in which a station's tide applies. Zones can't overlap |
| `POST /water-levels` | station | Saves up to 1,000 of its own `levels` above chart datum, in any order |
| `GET /stations`, `GET /stations/:name/water-levels` | any key | Lists zones, and a station's levels from the latest back |
| `POST /soundings` | boat | Saves up to 1,000 `soundings`, and returns their `ids` and how many were `added` |
| `GET /soundings/:id` | the office | Shows a sounding's tide, corrected `depth`, `status`, `flag` and `verdict` |
| `GET /soundings?` | the office | Lists those that match the selection in its query |
| `POST /soundings/:id/rulings` | hydrographer | Gives the `verdict` `accept`, `resurvey` or `reject`, with an optional `reason` |
| `GET /soundings/:id/rulings` | the office | Lists a sounding's rulings, each with its `bulk_ruling` (an id, or null) and `is_undone`. The last that isn't undone stands |
| `POST /bulk-rulings/preview` | hydrographer | Shows what a `verdict` on the selection `select` would do, and changes nothing |
| `POST /bulk-rulings` | hydrographer | Gives the `verdict` to `select`, with the preview's `fingerprint` and a `reason` |
| `GET /bulk-rulings/:id/undo/preview` | hydrographer | Shows what undoing it would do, and changes nothing. One that's undone gets 409 `already_undone` |
| `POST /bulk-rulings/:id/undo` | hydrographer | Undoes anyone's bulk ruling, with a `reason`. A second time gets 409 `already_undone` |
| `GET /bulk-rulings`, `GET /bulk-rulings/:id` | the office | Lists them, newest first, or shows one. Its `undone` is null, or has a `hydrographer`, `time` and `reason` |
| `GET /grid?zoom=&south=&west=&north=&east=` | any key | Returns up to 65,536 cells. It may also have a `min_coverage` and a `chart_unit` |
| `GET /healthz` | anyone | Says that the server is up |

A list has `items` and `next`. Pass `next` as `from` for the following page, and `limit` for up to 1,000 items. An error has an `error` code and a `message`.

**Sending a request again.** A write that times out, or gets a 500, may have been saved. So give each ruling or undo an `idempotency-key` header, with a value that you haven't used before, and send the same value if you send it again. For a day, a repeat from the same caller then gets the first reply, and isn't carried out twice. A request that was refused is tried afresh, and a different request with a used key gets 409 `key_reused`. Without the header, a repeat can make a second ruling, and a second bulk ruling needs an undo of its own.

**Correction.** A sounding's depth is the measured depth, plus the sensor's depth below the waterline, less the tide. It's negative where the bottom dries. The tide lies on a straight line between the station's levels before and after the sounding, which may be at most an hour apart. Without them, or outside every zone, the sounding is pending. It's corrected when its levels and its zone have both arrived, in either order and however old it is. A level makes work only for the soundings between it and the station's next level on each side, so a gauge may report every second.

**Redrawn zones.** A corrected sounding that's left outside its station's zone stays in the grid, and its tide goes on following that station's levels. That lasts until a station whose zone holds it has a tide for it, and takes over. Until then it's listed as `out_of_zone`, unless it's rejected. The list is complete once the grid is settled, so read it after you put a zone right.

**Flags.** A sounding's neighbors are the others in the grid in its finest cell and the eight around it. It's flagged `shallow` or `deep` when more than half of them differ from it that way by over 0.5 m plus 2% of their depth. A flag doesn't change the grid's depths.

**Selections.** A selection has any of `group`, `boat`, `sensor_depth`, `since`, `before`, and an area (`south`, `west`, `north` and `east`), and needs a group, a boat or an area. A sounding has to match all that's given. The groups are `flagged`, `pending`, `rejected`, `out_of_zone`, `resurvey` and `ruled_singly`, which has every sounding with a single ruling, whatever its status. Without a group, every status matches. A time may equal `since`, but not `before`, and an area holds positions as a zone does. Any other name gets 400. A selection without a group goes through all the soundings, at about 0.2 s a million.

**Bulk rulings.** One takes the soundings that match, up to 200,000 (400 `too_many_soundings`), and spares any that have been ruled on singly. A preview has:
- `soundings` and `spared`: how many it would take, and spare.
- `shallowest`: the shallowest that it would take of those now in the grid, or null. Check that it's no wreck.
- `pending` and `shallowest_pending`: how many of those that it would take are pending, and the one whose measured depth plus sensor depth is least, or null. Check that one too.
- `restored` and `lifted_orders`: how many would stop being rejected, and how many would lose the verdict `resurvey`.
- `emptied_cells`: how many finest cells have a depth and would have none.
- `fingerprint`, which stands for that verdict on exactly those soundings, each with the depth and the verdict that it has or lacks. Flags don't matter. A ruling that would do anything else gets 409 `selection_changed`, and one that would take none gets 400 `nothing_selected`.

After an undo, each sounding has the verdict of its last ruling that isn't undone. With none, it can be flagged again. A single ruling can't be undone, but another may follow it.

An undo can take a shoal out of the grid, by bringing back an earlier rejection, so preview it first. That gives how many soundings would become `rejected`, and how many would stop being so (`restored`). Its `shallowest` and `shallowest_pending` are among those that would become rejected. An undo needs no fingerprint, so it goes ahead whatever has changed since.

A ruling or an undo is saved whole or not at all. Reads are answered meanwhile, but other writes and the background work wait. A write that has waited 30 s gets 503, and saves nothing. The largest can take over a minute, and [need a lot of memory](#running-a-server), so give the client a long timeout and send an `idempotency-key`.

**Grids.** Zoom 0 is one cell for the globe, and each zoom halves a cell both ways, down to about 5 m by 6 m at zoom 22 and 50° north. A grid has every cell that touches the area, in rows from the south-west. If `west` is greater than `east`, it crosses the 180th meridian. Its `is_settled` is false while late tides and flags are being worked out. That's only one of the things to [check before you chart it](#before-you-chart-a-grid). Each cell has:
- `x`, `y`, `south` and `west`: where it is.
- `least_depth`, and the id of the `shallowest_sounding`. Both are null in an empty cell.
- `coverage`: the share of its finest cells that have a depth, from 0 to 1.
- `needs_survey`: a list of reasons. `unsurveyed` means no soundings but rejected ones, `gaps` that less than the query's `min_coverage` (1 by default) is sounded, and `ordered` that a verdict of `resurvey` stands.
- Counts of its `soundings` in the grid, and of those that are `flagged`, `pending` and `rejected`.

**Chart figures.** Add `chart_unit=decimeters`, `meters` or `feet` (of 0.3048 m) to get the figures to print. The grid then has that `chart_unit`, and each cell has a `chart_depth`: its least depth as a whole number of the unit, or null if it has none. Any other value, an empty one or a second one gets 400. A figure is always rounded down, so that it never shows more water than there is:

| `least_depth` | `decimeters` | `meters` | `feet` |
|-|-|-|-|
| 10.999 | 109 | 10 | 36 |
| 3.048 | 30 | 3 | 10 |
| -0.25 (it dries) | -3 | -1 | -1 |

## How sure it is

The main rules about a grid's depths, the tides behind them and the verdicts are proved. Flags, counts, coverage, who may call what, and surviving a crash are only tested. The details follow, with the numbers of the rules in NOTES.md.

`stet prove --thorough` checks the proofs, and `stet test --thorough --scripts` runs the tests. Each script in slow/ says how to run it by hand.

### What is proved

**The grid that a chart maker is sent** (rules 1, 2, 4, 5 and 13)
- A grid has just the cells that touch the area, each once, in rows from the south-west. A valid area and zoom are turned down only if that's over 65,536 cells.
- A cell's `least_depth` and `shallowest_sounding` are those of the shallowest sounding that was taken in it, has a tide and isn't rejected. If there's no such sounding, both are null. That holds at every zoom, settled or not, and flags make no difference.
- That depth is the measured depth, plus the sensor's, less the tide.
- With a `chart_unit`, a cell has a `chart_depth` just when it has a least depth. It's the greatest whole number of that unit that's no deeper. So a bank that dries has a negative figure, and a shallower cell never has a greater one.
- Asking for a unit changes nothing else in the grid, and the compiler checks that the route saves nothing.
- The grid's JSON reads back as the same grid.

**Tides** (rules 3, 5 and 7)
- A sounding is pending until a station whose zone holds it has a tide for it. Only such a station can take it over from another, and it never goes back to pending.
- A new or revised tide lies on the straight line between its station's nearest levels before and after the sounding, which are at most an hour apart. It's rounded up by less than a millimeter, so rounding never adds depth. The real tide may be above that line, as it is around high water.
- In a settled grid, every sounding in a station's zone, at a time that its levels cover, has the tide that those levels now give. Its age makes no difference, and nor does the order in which things came.
- In a settled grid, every corrected sounding has the tide that its station's levels now give, even if that station's zone no longer holds it.
- In a settled grid, the group `out_of_zone` has exactly the soundings that aren't rejected and whose tide is from a station whose zone doesn't hold them.
- A zone or a batch of levels is saved as it's given, and no other zone or level changes. If a batch has two levels for one time, one of them is saved.

**Soundings and verdicts** (rules 2, 6 and 9)
- An upload saves each new sounding as it was measured, and leaves alone any that was already there.
- Nothing alters or removes a measurement or a ruling, and a sounding leaves the grid only by being rejected.
- A sounding's verdict is that of its last ruling that isn't undone, or none if there's no such ruling.

**Bulk rulings and undos** (rules 9 to 11)
- A bulk ruling that goes ahead gives its verdict to every sounding that then matches and hasn't been ruled on singly. It changes no other sounding or its rulings, and never takes one later.
- A sounding that has been ruled on singly has the verdict of its last single ruling, whatever is ruled or undone in bulk.
- After an undo, the verdicts and the grid's depths are those that the other rulings give.
- Nothing alters or removes a bulk ruling, except to undo it once. An undo is turned down only if there's no such ruling, or it's already undone.
- A preview hides no shoal among the soundings that it would take. `shallowest` is the shallowest of those in the grid, and `shallowest_pending` is the pending one whose measured depth plus sensor depth is least. Each is null just when there's no such sounding, and neither is ever a rejected one.
- An undo's preview shows the same two, among exactly the soundings that the undo would reject at that moment. It's turned down just when the undo would be.

### Where the proofs stop
- They take the store library's word for what its tables do.
- They begin once a request has been read, and end at the grid that a handler returns. That handlers pass on what was sent is only tested. So is every reply but a grid, including a preview's and the list of a group.
- They don't show that a request is answered, or that a grid ever settles. Either can run out of time or memory.
- The points about tides assume that zones don't overlap, that no level is removed and that no station's name is empty. Those are checked at run time.
- They show that a new server is right, and that each route and job keeps it so. For an earlier version's data, they show that the repair at the first start makes the points about a settled grid hold. They assume that its cells agree with its soundings, that its verdicts agree with its rulings, and that no sounding is filed under an unknown station.

### What is checked at run time
A change is refused if it would break one of these:
- Only a hydrographer adds a ruling or an undo, and only in their own name.
- Zones don't overlap, only a station sets its own levels, and no level is removed.
- Only an admin changes keys.

Some of the proved rules are checked on every change as well. Measurements and rulings aren't altered, a sounding leaves the grid only by being rejected, and verdicts follow the record. A bulk ruling overrides no single one, takes no sounding later and is undone only once.

### What is only tested
The tests compare the program with a plain model of the rules, in src/model/model.tests. They do so at the equator, the date line and the poles, from drying banks to the deepest ocean, and with times from a microsecond to forty years apart. That covers the grid's depths, including those that the whole server sends, and these:
- Flags, counts, coverage and the reasons for a survey are right, and so are a cell's `south`, `west` and size.
- The background work finishes, doesn't pile up and gives every sounding its turn (rule 8). Setting a zone again corrects soundings that were passed over.
- A selection lists the right soundings, and both kinds of preview have the right counts.
- A bulk ruling goes ahead just when its soundings are the ones that were previewed, with the same depths and verdicts (rule 10). This rests on SHA-256.
- Flags and counts come back after an undo (rule 11).

Other tests cover the rest:
- Each route lets in only the roles that it's for.
- A sounding's id differs whenever its measurement does. This also rests on SHA-256, and the proofs take the id as given.
- Of two levels for one time in a batch, the last is saved.
- A list's pages have each match once.
- A bad `chart_unit` is refused, and without one, neither of its fields is in the JSON.
- Acknowledged soundings and unfinished work survive crashes, power losses and disk faults (rule 6).
- A bulk ruling that's repeated with its `idempotency-key` is made once.
- A bulk ruling or an undo is whole or absent after a crash, and reads are answered meanwhile (rule 12). test/largest_ruling.stet tries that with 200,000 soundings, and slow/scattered_ruling.stet with one in each cell.
- A live gauge holds up no sounding (rule 8). slow/live_gauge.stet posts a level each second, after an hour with 360,000 soundings.
- Earlier versions' data opens, and its rulings, fingerprints and unfinished work still hold. The repair starts before the first reply, outlasts crashes and isn't repeated (rule 7). These tests run on data that earlier builds wrote, in test/old_data/.
