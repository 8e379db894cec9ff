# Notes

## Open questions
None.

## Rules that must always hold
1. **Zooming out never hides a shoal.** A coarse cell's depth is exactly the shallowest of the cells inside it.
2. **A shallow reading stays in the grid until a hydrographer rejects it,** however suspicious it looks.
3. **No tide is guessed.** A sounding without tide coverage remains pending, and is corrected when its water levels arrive, however late and in whatever order.
4. **An empty cell is never given a depth.** Every depth in a grid is that of a real sounding inside its cell.
5. **The correction never errs on the deep side.** It's the measured depth, plus the sensor's depth, less the tide, and rounding only makes it shallower.
6. **No sounding that was acknowledged is lost or altered,** and one that's sent twice counts once.
7. **A sounding's age makes no difference.** Once the grid is settled, every sounding that lies in a station's zone, at a time that its levels cover, has that station's tide, in whatever order the sounding, the levels and the zone came.
8. **A verdict is a hydrographer's, and is on record.** A sounding's verdict is that of its last ruling that isn't undone. Every ruling and every undo names the hydrographer who gave it, and none is changed or removed. Only a bulk ruling can be undone, and only once.
9. **Background work doesn't pile up.** A sounding waits to be corrected just once, however many requests have called for it. One that's outside its station's zone may wait once for that station, and once for where it lies. A level makes work only if it's new or revised, and only for the soundings whose tide is drawn from it.
10. **No tide goes stale.** Once the grid is settled, every corrected sounding, rejected or not, has the tide that its station's levels now give, whether or not that station's zone still holds it.
11. **A sounding only ever takes a new station from a zone that holds it,** and a corrected one never goes back to pending.
12. **A tide from outside its zone shows.** Once the grid is settled, every depth in it that rests on a tide from outside that station's zone is listed as `out_of_zone`.
13. **Old data is put right without being asked.** Rules 7, 10 and 12 hold of data that any earlier version saved, from the server's first reply. A crash doesn't lose the repair, and later starts don't repeat it.
14. **A bulk ruling takes exactly the soundings that were previewed, with the depths and verdicts that they then had,** and never overrides a ruling on a single sounding. It never reaches a sounding that arrives, or comes to match, afterwards.
15. **An undo leaves no trace in the grid.** After it, every verdict, and the settled grid, is as if that bulk ruling had never been made. Later rulings still stand on the soundings that they took.
16. **A bulk ruling or an undo is saved whole or not at all,** and reads are answered meanwhile.
17. **A chart figure never shows more water than there is.** It's the greatest whole number of its unit that's no deeper than the cell's least depth, even where that's negative.
18. **A cell has a chart figure just when it has a least depth.**
19. **Asking for a unit changes nothing else** in the grid, and nothing that's saved.
20. **A gauge that goes on reporting doesn't hold up the soundings that its levels cover.** Even if it revises faster than the work can follow, every sounding that waits gets its turn.
21. **If nothing changes in between, a bulk ruling or an undo does just what its preview said.**

## Other rules
- A batch is saved whole or not at all. A number with too many decimal places is refused, not rounded, and so is a time that's over five minutes in the future. No time is refused for being old. A time is cut to the microsecond.
- A water level is within 100 m of chart datum. A measured depth or a sensor's depth is from 0 to 12,000 m.
- Two soundings are the same if their boat, time, position, depth and sensor depth all are. Sending a rejected one again doesn't bring it back.
- A second water level for the same time replaces the first, and the soundings around it that are in the station's zone, or have its tide, are corrected again. A level can't be withdrawn.
- Each station has one box-shaped zone, and its levels apply unchanged throughout it. There are no time or range offsets, and no blending of stations.
- A station may post levels before it has a zone. Its zone can be redrawn, but not removed.
- Setting a zone, even unchanged, works out the tide again for the soundings that were in it, and for those that were in no zone.
- A sounding that already waits for longer work, as after its zone is set, isn't moved ahead when a level covers it.
- A sounding that's left outside its station's zone keeps that station, through any number of redraws, until a station whose zone holds it has a tide for it.
- A sounding takes a station when the background work reaches it. A zone that has moved off it again by then gives it nothing, so it stays pending or keeps the station that it had.
- A zone or a cell has its south and west edges, and not the other two. Longitude 180 is the same as -180.
- Finest cells of about 5 m, at most an hour between water levels, and a flag at 0.5 m plus 2% are the office's numbers. The cell size can't change without rebuilding the saved cells.
- Neighbors reach one finest cell at any depth, so soundings that are more than about 10 m apart may never flag each other.
- A hydrographer may rule on any sounding, flagged or not, and may rule again. A sounding isn't flagged while it has a verdict, even if its tide is revised. If an undo leaves it with none, it can be flagged again.
- A flag comes and goes as the neighbors change, until there's a verdict. Two lone soundings that disagree are both flagged.
- A verdict of `resurvey` stands until a hydrographer gives another, or undoes the bulk ruling that gave it. New soundings don't lift it.
- A part of a selection that's null or empty, as in `boat=`, is refused, since ignoring it would select more. So is a `boat` that no key could be named.
- A fingerprint doesn't expire, and isn't tied to a hydrographer or to how the soundings were selected. It goes by each sounding's `depth`, which a rejected one has too, so a revision that leaves those the same doesn't change it. It still fits after a ruling that changed no verdict, and sending that again makes a second bulk ruling, unless both requests have the same `idempotency-key`.
- A preview goes by `status`, so a rejected sounding that has no tide isn't `pending`, and is never its `shallowest_pending`.
- The limit of 200,000 doesn't count spared soundings. A ruling that's over it gets `too_many_soundings`, whatever its fingerprint.
- Other writes and the background work wait for a bulk ruling or an undo. A write that has waited 30 s gets 503, and saves nothing.
- A reason may have up to 4,000 bytes, for any ruling or undo.
- The only reasons for another survey are `unsurveyed`, `gaps` and `ordered`, so an open flag or an old survey isn't one. Land counts as unsurveyed.
- A pending sounding adds nothing to `coverage`, but its place doesn't count as a gap, since it needs a tide and not a boat.
- A `chart_unit` that's given twice is refused even if both are the same.
- `is_settled` is about the whole service, and not just the area asked for.
- Keys with the same role and name are one caller, so a boat can be given a new key. Revoking a key leaves what it posted.
- No caller has a quota, since the office issues every key.
