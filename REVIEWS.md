# Reviews

## 2027-01-07, at 6bf6469

**No bug found.**

### What was tried
All of it was over HTTP, against the built server.
- **An independent model,** written from README.md and NOTES.md: 40 random runs of 90 steps, with uploads, late and revised levels, redrawn zones, single and bulk rulings, undos and kills. They ran in a bay, on the equator, across the date line and at both poles. Depths, flags, groups, pages, preview counts, coverage, survey reasons and chart figures agreed after every step.
- **Odd input:** other spellings of one number or time, leap seconds, the year 0, repeated and unknown fields, bad cursors, and blank, repeated or escaped `chart_unit`s.
- **Strangers and repeats:** every route with no key, a wrong one and each role, a revoked key, and one `idempotency-key` across callers, paths and a restart.
- **Races and crashes:** seven callers at once through eight kills, which lost no acknowledged sounding and left no stale tide. A kill during a large bulk ruling left none of it. A second server on the same data, and a data file cut in half, were both refused at the start.
- **Size:** 800,000 soundings, a ruling and an undo on 200,000, 24 of the largest grids at once, 200,000 soundings in one cell, 3,000 stations, and a 300 MB memory limit.
- README.md's examples, and the data of the three earlier builds.

### For the owner to decide
README.md or NOTES.md allows each of these, but it could hurt a user. The worst is first. Unless it says otherwise, the soundings are at 50.5, -4.5 on 2026-06-01 with sensor depth 0, and bay's level is 1 at 12:00 and 12:30.

1. **A bulk rejection can take a shoal that its preview didn't show.** Tern posts depth 21 at 12:15, and petrel posts depth 3 at 14:00, which is pending. A preview of rejecting petrel has `soundings` 1 and `shallowest` null. Bay posts the level 1 for 14:00, and the cell shows 2.000. The old fingerprint still gets 201, and the cell goes to 20.000. Should a preview show pending soundings, and stop fitting when its `shallowest` changes?
2. **A bulk `resurvey` brings a rejected log back.** Petrel posts depth 21 at 12:15 with a wrong sensor depth of 5, and that's rejected in bulk, so the cell is empty. A preview of `resurvey` on the whole bay has `soundings` 1, `spared` 0 and `shallowest` null, and doesn't say that the one is rejected. After the ruling, the cell is charted at 25 m. Should a preview count what it would bring back?
3. **A pending shoal is easy to miss.** In the first case, before the late level, the cell has `chart_depth` 20 in meters, `coverage` 1 and no `needs_survey`, and the grid is settled. Only `pending` 1 hints at the 3 m reading. A depth with an `out_of_zone` tide has no sign in the grid at all. Should a cell warn of these?
4. **A water level can't be withdrawn.** Bay posts a faulty -9 for 12:15, and a sounding of depth 11 at that time goes from 10.000 to 20.000, unflagged. The station can only replace the level, so it has to make one up if it has no true reading.
5. **A key can't be revoked during a long bulk ruling.** During one on 200,000 soundings, `DELETE /keys/:id` got 503 after 30 s, and the key still worked.
6. **A station that's named by mistake stays.** After bay's zone had moved, `PUT /stations/bya` took that water, and `PUT /stations/bay` then got 409. A zone can't be removed, so the stray one has to be put somewhere else.
7. **Sparse soundings aren't flagged.** Of five that were 22 m apart, with depths 21, 21, 2, 21 and 21, none was. The shoal stays in the grid, but nobody is asked to look at it.
8. **Uploads can be accepted that there's no room to correct.** With `STET_MEMORY=300M`, 900,000 pending soundings were accepted. When their levels came, the work stopped at about 228,000, with `is_settled` false. It finished after a restart with more memory.

### Slower than README.md's figures
- Revising the tide of 200,000 soundings took about 20 s along a boat's track, and 72 s when they all had one time. For 600,000 whose times were spread all over their area, it took 160 s.
- Rejecting 200,000 that were scattered over a one-degree square took 83 s, with reads answered within 0.05 s.
