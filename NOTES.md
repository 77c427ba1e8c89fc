# Notes

## Open questions
1. **Is a reset that happens only sometimes a "removal"?** We take it to be one. So `trail.clear()`
   on a key press, or on every 600th frame, doesn't cancel an addition on every frame. Nor does
   dropping just the dead or the old items. Some such collections are really bounded. The report
   names the line that wasn't counted, so that a person can judge.
2. **Is a removal behind a size check one that "happens only sometimes"?** We take it not to be,
   since it happens every time once the collection is large.
3. **Which code runs for a visitor?** The spec doesn't say, so we go by the names in a condition,
   and count it once for each visitor. Code that runs for as long as a visitor stays is undercounted.

## Rules that must always hold
1. A collection that's created and discarded within one pass is never reported.
2. Writing again and again to a fixed set of keys counts as bounded.
3. A removal that happens only sometimes never cancels an addition that happens every time.
4. The largest collection at closing comes first, and none that grows is left out of the ranking.
5. I'm never told that all is well when my program couldn't be read, or its main loop wasn't found.
6. The artist's program is only read. It's never run or changed.
