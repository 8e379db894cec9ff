# Shallowest Depth Grid

An HTTP service that reduces ships' depth soundings to a zoomable grid. It corrects each sounding for tide and sensor depth, flags those that disagree with their neighbors, and keeps the shallowest reading at every scale.

## Running it

    stet build
    ADMIN_TOKENS=root:choose-a-long-secret tmp/main

`ADMIN_TOKENS` lists the admins as `name:token,name:token`. It listens on `HOST` and `PORT` (127.0.0.1:8080), and saves its data in the folder `DATA` (data/). The data is also held in memory: a million closely spaced soundings took 290 MB, and went in at over 20,000 a second.

Leave memory to spare, since a pending sounding takes more once it's corrected. Near the limit (`STET_MEMORY`, or the machine's), uploads and rulings are refused, large grids may be too, and the background work stops with `is_settled` false. It goes on after a restart with more memory.

The first time that it starts on data from before there was an `out_of_zone` group, it works out every sounding's tide again in the background. It answers requests meanwhile, with `is_settled` false until it's done, which took about 12 s for 200,000 soundings. An earlier version won't start on the data after that, or after a bulk ruling, and may not while background work is unfinished. So take a backup first.

In another shell:

    api() { token=$1 path=$2; shift 2; curl -s -H "Authorization: Bearer $token" "127.0.0.1:8080$path" "$@"; }
    key() { api choose-a-long-secret /keys --json "{\"role\":\"$1\",\"name\":\"$2\"}" | sed 's/.*"token":"\([^"]*\)".*/\1/'; }
    hana=$(key hydrographer hana) boat=$(key boat petrel) station=$(key station bay)

    api $hana /stations/bay -X PUT --json '{"zone": {"south": 50, "west": -5, "north": 51, "east": -4}}'
    api $boat /soundings --json '{"sensor_depth": 0.5, "soundings": [
      {"time": "2026-06-01T12:15:00Z", "latitude": 50.5, "longitude": -4.5, "depth": 12.1},
      {"time": "2026-06-01T12:15:01Z", "latitude": 50.50001, "longitude": -4.5, "depth": 4},
      {"time": "2026-06-01T12:15:02Z", "latitude": 50.50002, "longitude": -4.5, "depth": 12}]}'
    api $station /water-levels --json '{"levels": [
      {"time": "2026-06-01T12:00:00Z", "level": 1}, {"time": "2026-06-01T12:30:00Z", "level": 2}]}'
    sleep 2

    grid='/grid?zoom=10&south=50.5&west=-4.5&north=50.51&east=-4.49'
    api $hana "$grid"    # The least depth is 2.999, and one sounding is flagged.
    spike=$(api $hana '/soundings?group=flagged' | sed 's/.*"id":"\([^"]*\)".*/\1/')
    api $hana /soundings/$spike/rulings --json '{"verdict": "reject", "reason": "a school of fish"}'
    api $hana "$grid"    # Now it's 10.998.
    api $hana "$grid&chart_unit=decimeters"    # The figure to print is 109.

### Replacing a bad log

Suppose that the sensor was really 1 m down, and not 0.5 m. The boat posts the log again with the right depth, which makes new soundings. Do that first, so that no cell is left empty meanwhile. Then preview a rejection of the old ones, look at what it would take, and rule with its fingerprint:

    api $boat /soundings --json '{"sensor_depth": 1, "soundings": [
      {"time": "2026-06-01T12:15:00Z", "latitude": 50.5, "longitude": -4.5, "depth": 12.1},
      {"time": "2026-06-01T12:15:02Z", "latitude": 50.50002, "longitude": -4.5, "depth": 12}]}'

    log='"verdict": "reject", "select": {"boat": "petrel", "sensor_depth": 0.5,
      "since": "2026-06-01T00:00:00Z", "before": "2026-06-02T00:00:00Z"}'
    preview=$(api $hana /bulk-rulings/preview --json "{$log}")
    echo "$preview"      # It takes 2 soundings, spares 1, and empties no cell.
    seen=$(echo "$preview" | sed 's/.*"fingerprint":"\([^"]*\)".*/\1/')
    ruling=$(api $hana /bulk-rulings --json "{$log, \"fingerprint\": \"$seen\", \"reason\": \"wrong sensor depth\"}" |
      sed 's/.*"id":"\([^"]*\)".*/\1/')
    api $hana "$grid"    # Now it's 11.498.
    api $hana '/soundings?group=ruled_singly&boat=petrel&sensor_depth=0.5'    # The one that it spared.

    api $hana /bulk-rulings/$ruling/undo/preview    # It would restore 2 soundings, and reject none.
    api $hana /bulk-rulings/$ruling/undo --json '{"reason": "0.5 m was right after all"}'
    api $hana "$grid"    # It's 10.998 again.

Look at the spared soundings yourself, by listing the same selection with `group=ruled_singly`. One that was accepted singly stays in the grid, with the wrong sensor depth. And a ruling doesn't carry over to a sounding's corrected copy, which is why the school of fish was left out of the new log.

## The API

Send a key as a bearer token. Its role is `boat`, `station`, `hydrographer` or `chart_maker`, and "the office" below means the last two. Lengths are in meters, with up to 3 decimal places, and positions are in degrees, with up to 9. Times are RFC 3339.

| Route | Who | What it does |
|-|-|-|
| `POST /keys`, `GET /keys`, `DELETE /keys/:id` | admin | Issues, lists and revokes keys. A token is shown only once |
| `PUT /stations/:name` | hydrographer | Sets the `zone` in which a station's tide applies. Zones can't overlap |
| `POST /water-levels` | station | Saves up to 1,000 of its own `levels` above chart datum, in any order |
| `GET /stations`, `GET /stations/:name/water-levels` | any key | Lists zones, and a station's levels from the latest back |
| `POST /soundings` | boat | Saves up to 1,000 `soundings`, and returns their `ids` and how many were `added` |
| `GET /soundings/:id` | the office | Shows a sounding's tide, corrected `depth`, `status`, `flag` and `verdict` |
| `GET /soundings?` | the office | Lists those that match the selection in its query |
| `POST /soundings/:id/rulings` | hydrographer | Gives the `verdict` `accept`, `resurvey` or `reject`, with an optional `reason` |
| `GET /soundings/:id/rulings` | the office | Lists a sounding's rulings, each with its `bulk_ruling` (an id, or null) and `is_undone`. The last that isn't undone stands |
| `POST /bulk-rulings/preview` | hydrographer | Shows what a `verdict` on the selection `select` would do, and changes nothing |
| `POST /bulk-rulings` | hydrographer | Gives the `verdict` to `select`, with the preview's `fingerprint` and a `reason` |
| `GET /bulk-rulings/:id/undo/preview` | hydrographer | Shows what undoing it would do, and changes nothing. One that's undone gets 409 `already_undone` |
| `POST /bulk-rulings/:id/undo` | hydrographer | Undoes anyone's bulk ruling, with a `reason`. A second time gets 409 `already_undone` |
| `GET /bulk-rulings`, `GET /bulk-rulings/:id` | the office | Lists them, newest first, or shows one. Its `undone` is null, or has a `hydrographer`, `time` and `reason` |
| `GET /grid?zoom=&south=&west=&north=&east=` | any key | Returns up to 65,536 cells. It may also have a `min_coverage` and a `chart_unit` |
| `GET /healthz` | anyone | Says that the server is up |

A list has `items` and `next`. Pass `next` as `from` for the following page, and `limit` for up to 1,000 items. An error has an `error` code and a `message`.

**Correction.** A sounding's depth is the measured depth, plus the sensor's depth below the waterline, less the tide. It's negative where the bottom dries. The tide lies on a straight line between the station's levels before and after the sounding, which may be at most an hour apart. Without them, or outside every zone, the sounding is pending. It's corrected when its levels and its zone have both arrived, in either order and however old it is. A level makes work only for the soundings between it and the station's next level on each side, so a gauge may report every second.

**Redrawn zones.** A corrected sounding that's left outside its station's zone stays in the grid, and its tide goes on following that station's levels. That lasts until a station whose zone holds it has a tide for it, and takes over. Until then it's listed as `out_of_zone`, unless it's rejected. The list is complete once the grid is settled, so read it after you put a zone right.

**Flags.** A sounding's neighbors are the others in the grid in its finest cell and the eight around it. It's flagged `shallow` or `deep` when more than half of them differ from it that way by over 0.5 m plus 2% of their depth. A flag doesn't change the grid's depths.

**Selections.** A selection has any of `group`, `boat`, `sensor_depth`, `since`, `before`, and an area (`south`, `west`, `north` and `east`), and needs a group, a boat or an area. A sounding has to match all that's given. The groups are `flagged`, `pending`, `rejected`, `out_of_zone`, `resurvey` and `ruled_singly`, which has every sounding with a single ruling, whatever its status. Without a group, every status matches. A time may equal `since`, but not `before`, and an area holds positions as a zone does. Any other name gets 400. A selection without a group goes through all the soundings, at about 0.2 s a million.

**Bulk rulings.** One takes the soundings that match, up to 200,000 (400 `too_many_soundings`), and spares any that have been ruled on singly. A preview has:
- `soundings` and `spared`: how many it would take, and spare.
- `shallowest`: the shallowest that it would take of those now in the grid, or null. Check that it's no wreck.
- `pending` and `shallowest_pending`: how many of those that it would take are pending, and the one whose measured depth plus sensor depth is least, or null. Check that one too.
- `restored` and `lifted_orders`: how many would stop being rejected, and how many would lose the verdict `resurvey`.
- `emptied_cells`: how many finest cells have a depth and would have none.
- `fingerprint`, which stands for that verdict on exactly those soundings, each with the depth and the verdict that it has or lacks. Flags don't matter. A ruling that would do anything else gets 409 `selection_changed`, and one that would take none gets 400 `nothing_selected`.

After an undo, each sounding has the verdict of its last ruling that isn't undone. With none, it can be flagged again. A single ruling can't be undone, but another may follow it.

An undo can take a shoal out of the grid, by bringing back an earlier rejection, so preview it first. That gives how many soundings would become `rejected`, and how many would stop being so (`restored`). Its `shallowest` and `shallowest_pending` are among those that would become rejected. An undo needs no fingerprint, so it goes ahead whatever has changed since.

A ruling or an undo is saved whole or not at all. Reads are answered meanwhile, but other writes and the background work wait. A write that has waited 30 s gets 503, and saves nothing. For 200,000 soundings it took about 10 s and 350 MB if they were close together, 35 s and 800 MB if each was alone in its cell in one bay, and 70 s and 1.5 GB if they were scattered over the globe. So give the client a long timeout. A ruling that gets 503 or 507 can be sent again, once `GET /bulk-rulings` shows that it wasn't saved. Sending one that was saved can make a second, unless both requests have the same `idempotency-key`.

**Grids.** Zoom 0 is one cell for the globe, and each zoom halves a cell both ways, down to about 5 m by 6 m at zoom 22 and 50° north. A grid has every cell that touches the area, in rows from the south-west. If `west` is greater than `east`, it crosses the 180th meridian. Late tides and flags are worked out in the background, so before you chart a grid, see that its `is_settled` is true. Each cell has:
- `x`, `y`, `south` and `west`: where it is.
- `least_depth`, and the id of the `shallowest_sounding`. Both are null in an empty cell.
- `coverage`: the share of its finest cells that have a depth, from 0 to 1.
- `needs_survey`: a list of reasons. `unsurveyed` means no soundings but rejected ones, `gaps` that less than the query's `min_coverage` (1 by default) is sounded, and `ordered` that a verdict of `resurvey` stands.
- Counts of its `soundings` in the grid, and of those that are `flagged`, `pending` and `rejected`.

**Chart figures.** Add `chart_unit=decimeters`, `meters` or `feet` (of 0.3048 m) to get the figures to print. The grid then has that `chart_unit`, and each cell has a `chart_depth`: its least depth as a whole number of the unit, or null if it has none. Any other value, an empty one or a second one gets 400. A figure is always rounded down, so that it never shows more water than there is:

| `least_depth` | `decimeters` | `meters` | `feet` |
|-|-|-|-|
| 10.999 | 109 | 10 | 36 |
| 3.048 | 30 | 3 | 10 |
| -0.25 (it dries) | -3 | -1 | -1 |

## How sure it is

**Proved,** taking the store library's word for what its tables do. The numbers are those of the rules in NOTES.md.

*What a chart maker is sent* (rules 1, 2, 4, 5 and 13):
- A grid has just the cells that touch the area, each once, in rows from the south-west. A valid area and zoom are turned down only if that's over 65,536 cells.
- Each cell's `least_depth` is exactly that of the shallowest sounding that was taken in it, has a tide and isn't rejected, and `shallowest_sounding` is that one. If there's no such sounding, both are null. That holds at every zoom and after every change, settled or not, and flags make no difference.
- That depth is the measured depth, plus the sensor's, less the tide.
- With a `chart_unit`, a cell has a `chart_depth` just when it has a least depth. It's the greatest whole number of that unit that's no deeper, so a bank that dries always has a negative figure, and a shallower cell never has a greater one.
- A grid with a unit differs from the one without only by `chart_unit` and `chart_depth`. The compiler checks that the route saves nothing. Which values of `chart_unit` are refused is only tested, as is leaving both fields out of the JSON without one.
- The grid's JSON reads back as the same grid.

*Tides* (rules 3, 5 and 7), for every route and job:
- A sounding is pending until a station whose zone holds it has a tide for it. Only such a station can take it over from another, and it never goes back to pending.
- When a tide is given or revised, it's on the straight line between its station's nearest levels before and after the sounding, which are at most an hour apart. It's rounded up by less than a millimeter, so rounding never adds depth. The real tide may be above that line, as it is around high water.
- When a grid says `is_settled`:
  - Every sounding in a station's zone, at a time that its levels cover, has the tide that those levels now give. Its age makes no difference, and nor does the order in which it, the levels and the zone came.
  - Every corrected sounding has the tide that its station's levels now give, even if that station's zone no longer holds it.
  - The group `out_of_zone` has exactly the soundings that aren't rejected and whose tide is from a station whose zone doesn't hold them.
- A zone or a batch of levels is saved as it's given, and no other zone or level changes. If a batch has two levels for one time, one of them is saved. That it's the last is only tested.

*Soundings and rulings* (rules 2, 6 and 9 to 11):
- After an upload, each sounding in it is saved as it was measured, and one that was already there is unchanged.
- No change alters or removes what a boat measured, or a ruling, and a sounding leaves the grid only by being rejected.
- Every sounding's verdict is that of its last ruling that isn't undone, or none if there's no such ruling. So after an undo, the verdicts and the grid's depths are those that the other rulings give.
- A sounding that has been ruled on singly has the verdict of its last single ruling, whatever is ruled or undone in bulk.
- A bulk ruling that goes ahead gives its verdict to every sounding that then matches and hasn't been ruled on singly, and changes no other sounding or its rulings. It never takes one later. That it goes ahead just when those are the ones that were previewed, with the same depths and verdicts, is only tested, and rests on SHA-256.
- Of the soundings that a preview would take, `shallowest` is the shallowest that's in the grid at that moment, or null if none is. `shallowest_pending` is the pending one whose measured depth plus sensor depth is least, or null if none is pending. Neither is ever a rejected sounding.
- An undo's preview shows the same two, among exactly the soundings that the undo would reject at that moment. It's turned down just when the undo would be.
- No change alters or removes a bulk ruling, except to undo it once. An undo is turned down only if there's no such ruling, or it's already undone.

**Where the proofs stop:**
- They begin once a request has been read, and end at the grid that a handler returns. That handlers pass on what was sent is only tested, and so is every reply but a grid, including a preview and the list of a group.
- They don't show that a request is answered, or that the background work finishes so that `is_settled` becomes true. Either can run out of time or memory.
- The points about tides rely on zones not overlapping, on no level's being removed, and on no station's name being empty. Those are checked at run time.
- They show that a new server is right, and that each change keeps it so. For an earlier version's data, they show that the repair makes the points about a settled grid hold. They assume that in that data the cells agree with the soundings, the verdicts agree with the rulings, and no sounding is filed under an unknown station.
- They take a sounding's id as given. That it differs whenever a measurement does is only tested, and rests on SHA-256.

**Checked at run time,** on every change, which is refused if it breaks one of these:
- Only a hydrographer adds a ruling or an undo, and only in their own name.
- Zones don't overlap, only a station sets its own levels, no level is removed, and only an admin changes keys.
- These are proved too: measurements and rulings aren't altered, a sounding leaves the grid only by being rejected, verdicts follow the record, and a bulk ruling overrides no single one, takes no sounding later and is undone only once.

**Only tested:**
- Flags, counts, coverage, reasons for a survey, and a cell's `south`, `west` and size.
- That the work finishes, that it doesn't pile up (rule 8), and that setting a zone again corrects soundings that were passed over.
- Both of those, and the grid's depths, are compared with a plain model: at the equator, the date line and the poles, from drying banks to the deepest ocean, and with times from a microsecond to forty years apart. Its grids are also compared with those that the whole server sends.
- That a gauge which goes on reporting or revising holds up no sounding (rule 8). slow/live_gauge.stet tries a level each second, after an hour with 360,000 soundings.
- Listing a selection in pages, the counts in both kinds of preview, and that flags and counts come back after an undo. Those are compared with the model too, which simply forgets a bulk ruling that's undone.
- That a bulk ruling or an undo is whole or absent after a crash, and that reads are answered meanwhile (rule 12). test/largest_ruling.stet tries that with 200,000 soundings, and slow/scattered_ruling.stet with one in each cell.
- That the repair starts before the first reply, outlasts crashes and isn't repeated (rule 7). This runs on data that two earlier builds wrote, in test/old_data/. That of two more shows that old rulings count as single, and are listed as `ruled_singly`.
- Who may call each route.
- That acknowledged soundings and unfinished work survive crashes, power losses and disk faults.
