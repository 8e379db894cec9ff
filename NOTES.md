# Notes

## Open questions
None.

## Rules that must always hold
1. **Zooming out never hides a shoal.** A coarse cell's depth is exactly the shallowest of the cells inside it.
2. **A shallow reading stays in the grid until a hydrographer rejects it,** however suspicious it looks.
3. **No tide is guessed.** A sounding without tide coverage remains pending. It only ever takes a new station from a zone that holds it, and once it's corrected it never goes back to pending.
4. **An empty cell is never given a depth.** Every depth in a grid is that of a real sounding inside its cell.
5. **The correction never errs on the deep side.** It's the measured depth, plus the sensor's depth, less the tide, and rounding only makes it shallower.
6. **No sounding that was acknowledged is lost or altered,** and one that's sent twice counts once.
7. **Once the grid is settled, no tide is missing or stale, and one from outside its zone shows.**
   - Every sounding that lies in a station's zone, at a time that its levels cover, has that station's tide. Its age makes no difference, and nor does how late or in what order it, the levels and the zone came.
   - Every corrected sounding, rejected or not, has the tide that its station's levels now give. If it's in the grid and that station's zone no longer holds it, it's listed as `out_of_zone`.
   - This holds of data that any earlier version saved too, from the server's first reply and without being asked. A crash doesn't lose that repair, and later starts don't repeat it.
8. **Background work doesn't pile up, and every sounding that waits gets its turn,** even if a gauge goes on reporting, or revises faster than the work can follow.
   - A sounding waits to be corrected just once, however many requests have called for it. One that's outside its station's zone may wait once for that station, and once for where it lies.
   - A level makes work only if it's new or revised, and only for the soundings whose tide is drawn from it.
9. **A verdict is a hydrographer's, and is on record.** A sounding's verdict is that of its last ruling that isn't undone. Every ruling and every undo names the hydrographer who gave it, and none is changed or removed.
10. **A bulk ruling takes exactly the soundings that were previewed, with the depths and verdicts that they then had.** It never overrides a ruling on a single sounding, and never reaches one that arrives, or comes to match, afterwards. If nothing changes in between, a bulk ruling or an undo does just what its preview said.
11. **An undo leaves no trace in the grid.** After it, every verdict, and the settled grid, is as if that bulk ruling had never been made. Later rulings still stand on the soundings that they took. Only a bulk ruling can be undone, and only once.
12. **A bulk ruling or an undo is saved whole or not at all,** and reads are answered meanwhile.
13. **A chart figure never shows more water than there is.** A cell has one just when it has a least depth, and it's the greatest whole number of its unit that's no deeper, even where that's negative. Asking for figures changes nothing else in the grid, and saves nothing.

## Other rules
**Uploads**
- A batch is saved whole or not at all. A number with too many decimal places is refused, not rounded, and so is a time that's over five minutes in the future. A time is cut to the microsecond.
- A water level is within 100 m of chart datum. A measured depth or a sensor's depth is from 0 to 12,000 m.
- Two soundings are the same if their boat, time, position, depth and sensor depth all are. Sending a rejected one again doesn't bring it back.
- Keys with the same role and name are one caller, so a boat can be given a new key. Revoking a key leaves what it posted.
- No caller has a quota, since the office issues every key.

**Tides and zones**
- A second water level for the same time replaces the first. A level can't be withdrawn.
- Each station has one box-shaped zone, which can be redrawn but not removed. Its levels apply unchanged throughout it, with no time or range offsets, and no blending of stations.
- Setting a zone, even unchanged, works out the tide again for the soundings that were in it, and for those that were in no zone.
- A sounding that already waits for longer work, as after its zone is set, isn't moved ahead when a level covers it.
- A sounding takes a station when the background work reaches it. A zone that has moved off it again by then gives it nothing, so it stays pending or keeps the station that it had.
- A zone or a cell has its south and west edges, and not the other two. Longitude 180 is the same as -180.

**Flags and rulings**
- A flag comes and goes as the neighbors change. Two lone soundings that disagree are both flagged, and soundings that are more than about 10 m apart may never flag each other, at any depth.
- A hydrographer may rule on any sounding, flagged or not. It isn't flagged while it has a verdict, even if its tide is revised.
- A verdict of `resurvey` stands until a hydrographer gives another, or undoes the bulk ruling that gave it. New soundings don't lift it.
- A reason may have up to 4,000 bytes, for any ruling or undo.
- A part of a selection that's null or empty, as in `boat=`, is refused, since ignoring it would select more. So is a `boat` that no key could be named.
- A fingerprint doesn't expire, and isn't tied to a hydrographer or to how the soundings were selected. It goes by each sounding's `depth`, which a rejected one has too, so a revision that leaves those the same doesn't change it. It still fits after a ruling that changed no verdict.
- A preview goes by `status`, so a rejected sounding that has no tide doesn't count as `pending`.
- The limit of 200,000 doesn't count spared soundings. A ruling that's over it gets `too_many_soundings`, whatever its fingerprint.

**Grids**
- A pending sounding adds nothing to `coverage`, but its place doesn't count as a gap, since it needs a tide and not a boat.
- Land counts as `unsurveyed`. An open flag or an old survey is no reason for another survey.
- `is_settled` is about the whole service, and not just the area asked for.
- The size of a finest cell, the hour between water levels and the tolerance for a flag are the office's numbers. The size can't change without rebuilding the saved cells.
