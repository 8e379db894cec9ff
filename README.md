# Shallowest Depth Grid

An HTTP service that reduces ships' depth soundings to a zoomable grid. It corrects each sounding for tide and sensor depth, flags those that disagree with their neighbors, and keeps the shallowest reading at every scale.

## Running it

    stet build
    ADMIN_TOKENS=root:choose-a-long-secret tmp/main

`ADMIN_TOKENS` lists the admins as `name:token,name:token`. It listens on `HOST` and `PORT` (127.0.0.1:8080), and saves its data in the folder `DATA` (data/). The data is also held in memory: a million closely spaced soundings took 290 MB, and went in at over 20,000 a second.

In another shell:

    api() { token=$1 path=$2; shift 2; curl -s -H "Authorization: Bearer $token" "127.0.0.1:8080$path" "$@"; }
    key() { api choose-a-long-secret /keys --json "{\"role\":\"$1\",\"name\":\"$2\"}" | sed 's/.*"token":"\([^"]*\)".*/\1/'; }
    hana=$(key hydrographer hana) boat=$(key boat petrel) station=$(key station bay)

    api $hana /stations/bay -X PUT --json '{"zone": {"south": 50, "west": -5, "north": 51, "east": -4}}'
    api $boat /soundings --json '{"sensor_depth": 0.5, "soundings": [
      {"time": "2026-06-01T12:15:00Z", "latitude": 50.5, "longitude": -4.5, "depth": 12.1},
      {"time": "2026-06-01T12:15:01Z", "latitude": 50.50001, "longitude": -4.5, "depth": 4},
      {"time": "2026-06-01T12:15:02Z", "latitude": 50.50002, "longitude": -4.5, "depth": 12}]}'
    api $station /water-levels --json '{"levels": [
      {"time": "2026-06-01T12:00:00Z", "level": 1}, {"time": "2026-06-01T12:30:00Z", "level": 2}]}'
    sleep 2

    grid='/grid?zoom=10&south=50.5&west=-4.5&north=50.51&east=-4.49'
    api $hana "$grid"    # The least depth is 2.999, and one sounding is flagged.
    spike=$(api $hana '/soundings?group=flagged' | sed 's/.*"id":"\([^"]*\)".*/\1/')
    api $hana /soundings/$spike/rulings --json '{"verdict": "reject", "reason": "a school of fish"}'
    api $hana "$grid"    # Now it's 10.998.

## The API

Send a key as a bearer token. Its role is `boat`, `station`, `hydrographer` or `chart_maker`, and "the office" below means the last two. Lengths are in meters, with up to 3 decimal places, and positions are in degrees, with up to 9. Times are RFC 3339.

| Route | Who | What it does |
|-|-|-|
| `POST /keys`, `GET /keys`, `DELETE /keys/:id` | admin | Issues, lists and revokes keys. A token is shown only once |
| `PUT /stations/:name` | hydrographer | Sets the `zone` in which a station's tide applies. Zones can't overlap |
| `POST /water-levels` | station | Saves up to 1,000 of its own `levels` above chart datum, in any order |
| `GET /stations`, `GET /stations/:name/water-levels` | any key | Lists zones, and a station's levels from the latest back |
| `POST /soundings` | boat | Saves up to 1,000 `soundings`, and returns their `ids` and how many were `added` |
| `GET /soundings/:id` | the office | Shows a sounding's tide, corrected `depth`, `status`, `flag` and `verdict` |
| `GET /soundings?group=` | the office | Lists those that are `flagged`, `pending`, `rejected` or marked `resurvey` |
| `POST /soundings/:id/rulings` | hydrographer | Gives the `verdict` `accept`, `resurvey` or `reject`, with an optional `reason` |
| `GET /soundings/:id/rulings` | the office | Lists a sounding's rulings. The last one stands |
| `GET /grid?zoom=&south=&west=&north=&east=` | any key | Returns up to 65,536 cells |
| `GET /healthz` | anyone | Says that the server is up |

A list has `items` and `next`. Pass `next` as `from` for the following page, and `limit` for up to 1,000 items. An error has an `error` code and a `message`.

**Correction.** A sounding's depth is the measured depth, plus the sensor's depth below the waterline, less the tide. It's negative where the bottom dries. The tide lies on a straight line between the station's levels before and after the sounding, which may be at most an hour apart. Without them, or outside every zone, the sounding is pending. It's corrected when its levels and its zone have both arrived, in either order and however old it is. If saved data has soundings that a zone passed over, set each station's zone again, unchanged, to correct them.

**Flags.** A sounding's neighbors are the others in the grid in its finest cell and the eight around it. It's flagged `shallow` or `deep` when more than half of them differ from it that way by over 0.5 m plus 2% of their depth. A flag doesn't change the grid's depths.

**Grids.** Zoom 0 is one cell for the globe, and each zoom halves a cell both ways, down to about 5 m by 6 m at zoom 22 and 50° north. A grid has every cell that touches the area, in rows from the south-west. If `west` is greater than `east`, it crosses the 180th meridian. Late tides and flags are worked out in the background, so before you chart a grid, see that its `is_settled` is true. Each cell has:
- `x`, `y`, `south` and `west`: where it is.
- `least_depth`, and the id of the `shallowest_sounding`. Both are null in an empty cell.
- `coverage`: the share of its finest cells that have a depth, from 0 to 1.
- `needs_survey`: a list of reasons. `unsurveyed` means no soundings but rejected ones, `gaps` that less than the query's `min_coverage` (1 by default) is sounded, and `ordered` that a verdict of `resurvey` stands.
- Counts of its `soundings` in the grid, and of those that are `flagged`, `pending` and `rejected`.

## How sure it is

**Proved,** taking the store library's word for what its tables do:
- After every change, by any route or job, a cell's stored depth at any zoom is exactly that of the shallowest sounding inside it that has a tide and isn't rejected. If it has no such sounding, it has no depth. Flags make no difference to that.
- The cell that's worked out for a position is the one that it lies in, and its cells at different zooms lie inside one another. The North Pole's cell is only tested.
- A corrected depth is the measured depth, plus the sensor's, less the tide. Interpolating between two levels rounds the tide up, by less than a millimeter, so rounding never adds depth.
- The function that finds a sounding's tide takes it only from a station whose zone holds the sounding, between two of its levels that are at most an hour apart and enclose the sounding's time.

**Checked at run time,** on every change, which is refused if it breaks one of these:
- A sounding leaves the grid only by being rejected, and a verdict changes only with a hydrographer's recorded ruling.
- What a boat measured is never altered or removed, and nor is a ruling.
- Zones don't overlap, only a station sets its own levels, and only an admin changes keys.

**Only tested:**
- That a sounding is filed by its position, that its tide is interpolated from the nearest levels, and that late levels and new zones reach every sounding that they should, whatever its age, including any that were passed over before.
- Flags, counts and coverage. These and the line above are compared with a plain model.
- Which cells a grid has, its reasons for a survey, and the JSON that carries it.
- Who may call each route.
- That acknowledged soundings and unfinished work survive crashes, power losses and disk faults, and that a repeat counts once.
