# Reviews

## 2027-01-07, at 6bf6469

**No bug found.**

### What was tried
All of it was over HTTP, against the built server.
- **An independent model,** written from README.md and NOTES.md: 40 random runs of 90 steps, with uploads, late and revised levels, redrawn zones, single and bulk rulings, undos and kills. They ran in a bay, on the equator, across the date line and at both poles. Depths, flags, groups, pages, preview counts, coverage, survey reasons and chart figures agreed after every step.
- **Odd input:** other spellings of one number or time, leap seconds, the year 0, repeated and unknown fields, bad cursors, and blank, repeated or escaped `chart_unit`s.
- **Strangers and repeats:** every route with no key, a wrong one and each role, a revoked key, and one `idempotency-key` across callers, paths and a restart.
- **Races and crashes:** seven callers at once through eight kills, which lost no acknowledged sounding and left no stale tide. A kill during a large bulk ruling left none of it. A second server on the same data, and a data file cut in half, were both refused at the start.
- **Size:** 800,000 soundings, a ruling and an undo on 200,000, 24 of the largest grids at once, 200,000 soundings in one cell, 3,000 stations, and a 300 MB memory limit.
- README.md's examples, and the data of the three earlier builds.

### For the owner to decide
README.md or NOTES.md allows each of these, but it could hurt a user. The worst is first. Unless it says otherwise, the soundings are at 50.5, -4.5 on 2026-06-01 with sensor depth 0, and bay's level is 1 at 12:00 and 12:30.

1. **A bulk rejection can take a shoal that its preview didn't show.** Tern posts depth 21 at 12:15, and petrel posts depth 3 at 14:00, which is pending. A preview of rejecting petrel has `soundings` 1 and `shallowest` null. Bay posts the level 1 for 14:00, and the cell shows 2.000. The old fingerprint still gets 201, and the cell goes to 20.000. Should a preview show pending soundings, and stop fitting when its `shallowest` changes?
2. **A bulk `resurvey` brings a rejected log back.** Petrel posts depth 21 at 12:15 with a wrong sensor depth of 5, and that's rejected in bulk, so the cell is empty. A preview of `resurvey` on the whole bay has `soundings` 1, `spared` 0 and `shallowest` null, and doesn't say that the one is rejected. After the ruling, the cell is charted at 25 m. Should a preview count what it would bring back?
3. **A pending shoal is easy to miss.** In the first case, before the late level, the cell has `chart_depth` 20 in meters, `coverage` 1 and no `needs_survey`, and the grid is settled. Only `pending` 1 hints at the 3 m reading. A depth with an `out_of_zone` tide has no sign in the grid at all. Should a cell warn of these?
4. **A water level can't be withdrawn.** Bay posts a faulty -9 for 12:15, and a sounding of depth 11 at that time goes from 10.000 to 20.000, unflagged. The station can only replace the level, so it has to make one up if it has no true reading.
5. **A key can't be revoked during a long bulk ruling.** During one on 200,000 soundings, `DELETE /keys/:id` got 503 after 30 s, and the key still worked.
6. **A station that's named by mistake stays.** After bay's zone had moved, `PUT /stations/bya` took that water, and `PUT /stations/bay` then got 409. A zone can't be removed, so the stray one has to be put somewhere else.
7. **Sparse soundings aren't flagged.** Of five that were 22 m apart, with depths 21, 21, 2, 21 and 21, none was. The shoal stays in the grid, but nobody is asked to look at it.
8. **Uploads can be accepted that there's no room to correct.** With `STET_MEMORY=300M`, 900,000 pending soundings were accepted. When their levels came, the work stopped at about 228,000, with `is_settled` false. It finished after a restart with more memory.

### Slower than README.md's figures
- Revising the tide of 200,000 soundings took about 20 s along a boat's track, and 72 s when they all had one time. For 600,000 whose times were spread all over their area, it took 160 s.
- Rejecting 200,000 that were scattered over a one-degree square took 83 s, with reads answered within 0.05 s.

## 2027-01-07, at f717d16

**One bug found.**

### Bug: a gauge that keeps reporting leaves a busy survey's new soundings pending

**Input.** Bay's zone is south 50, west -5, north 51, east -4. Times are on 2026-06-01, and the sensor depth is 0.
1. Bay posts the level 1 for each minute from 11:00 through 12:00.
2. Petrel posts that hour's 360,000 soundings of depth 21, 100 a second. Number `i` is at latitude `50.5 + (i div 2000) * 0.00002` and longitude `-4.5 + (i mod 2000) * 0.00002`. Wait for the grid to settle.
3. Petrel posts a shoal of depth 3 at 50.6, -4.5, at 12:00:00.5. It's pending.
4. Once a second, bay posts the level 1 for the next second: 12:00:01, then 12:00:02, and so on. Each gets 204.

**The right answer.** The first of those levels covers the shoal, so within seconds it should be in the grid, and the zoom 0 cell should be 2.000. Rule 3 in NOTES.md says that a sounding "is corrected when its water levels arrive", and rule 9 that background work doesn't pile up. No level here changes any other sounding's tide.

**What it did.** After two minutes the shoal was still `pending`, and the cell was still 20.000. `is_settled` was false at every poll, so by README.md no grid anywhere could be charted. The server used 110 s of CPU time meanwhile. A second after the gauge stopped, the cell was 2.000 and settled.

It's the same when the boat goes on sounding, and with a gauge that reports only once a minute if there are more soundings. Each of these began with an hour of corrected soundings:

| Soundings a second | A level every | Ran for | Result |
|-|-|-|-|
| 100 | 1 s | 7 minutes | The shoal was never corrected, and 41,581 were pending. It settled 7 s after the gauge stopped |
| 3,000 | 60 s | 8 minutes | The shoal was never corrected, and 1,439,993 were pending. It settled 133 s after the gauge stopped |
| 100 | 10 s | 2 minutes | It kept up |

Both rates are far below the 20,000 a second that README.md gives for uploads. Where it begins depends on the machine: on this one, with 4 cores, a single new level after 400,000 corrected soundings took 2.8 s to settle.

### What else was tried
All of it was over HTTP, against the built server, and none of it showed a bug.
- **Bulk rulings that meet,** on 150,000 soundings each: two at once during a tide revision, a retry with the same `idempotency-key` while the first ran, two undos of one ruling, clients that hung up, SIGTERM, and 700 uploads waiting behind one while reads went on.
- **The data folder:** reached through a link, removed or replaced while in use (writes got 503), overwritten in place (the next start refused it), and a file size limit that was reached and then lifted. Two earlier builds refused upgraded data, as README.md says, and left it whole.
- **Size:** a list, a preview, a ruling and an undo among 10.8 million soundings, and a restart with 12 million (47 s). A preview and a ruling on 200,000 were tried under ten memory limits from 128 MB to 1 GB, each followed by a kill, and the ruling was always whole or absent.
- **Lists:** paging through 100,000 in one cell while rejecting some, a cursor across a restart, and one list's cursor on another, which starts from the top.
- **Odd input:** times whose offsets take them outside the years 0 to 9999, reasons at 4,000 bytes or with control characters, and bodies that were compressed, doubled, cut short or in UTF-16. A repeated `POST /keys` doesn't show the token again, and it's in neither the data nor the log.

### For the owner to decide
README.md or NOTES.md allows each of these, and the first review doesn't list them. The worst is first, and the setting is that review's.

1. **An undo can take a shoal out of the grid, and has no preview.** Petrel's depth 3 shares a cell with tern's 21. It's rejected in bulk, and then accepted in bulk, so the cell is 2.000. Undoing the acceptance makes it 20.000, and the reply doesn't say so.
2. **Hourly levels chart too much water around high water.** With a 12 m tide that peaks at 12.000, the levels half an hour either side are 11.809. A depth of 17 at the peak is charted at 5.191, or 51 decimeters, where there's 5.000. Should a large tide need closer levels?
3. **A bulk `accept` lifts an order to resurvey unseen.** Preview `accept` on an area, and then order `resurvey` there in bulk. The old fingerprint still gets 201, and `ordered` is gone from the cell.
4. **An accepted sounding is never flagged, even for a depth that nobody saw.** A bulk `accept` took three soundings at 20.000 and a pending one. Its tide came, and it was 2.000 with no flag. Nor was one flagged that was accepted singly at 10.000, and then revised to 2.000 beside three at 10.000.
5. **A ruling that's sent again after the client times out is made twice.** `GET /bulk-rulings` didn't list it while it ran, so it looked unsaved. Without an `idempotency-key`, there were then two, and each would need its own undo. README.md doesn't mention that header.
6. **Spared soundings can't be listed.** A depth of 11 with a wrong sensor depth of 5 was accepted singly, so it stayed at 15.000 when its log was to be rejected. README.md says to look at those, but a preview only counts them, and no selection picks them out.

### Beyond README.md's figures
- A ruling on 200,000 close soundings, which README.md puts at 350 MB, was refused with `STET_MEMORY=560M` and went through with `620M`. The server held 66 MB before it. At `560M` the refusal was a 500, where README.md names 503 and 507.
- The first tide for 600,000 soundings in 900 cells, with their times in no order, took 148 s.
