# Notes

## Open questions about the spec
- **Does a requirement pass after a failure and a good retest?** Here it does, but only if quality approved the retest, and the report then says `passed-on-retest` and still counts the failure.
- **Is the report about one test unit, or the whole design?** Here it's about one unit, since the spec gives no sample size. Each line also counts the requirement's failures on other units, so changing units hides nothing.
- **When does a calibration run out?** Here it's good through the whole of its due date, in UTC, by the server's clock. A lab east of UTC whose local day starts earlier should enter the day before.
- **Is a reading that's inside the written limits, but not the narrowed ones, a failure?** Here it is. It's recorded as `marginal`, and opens a deviation like any other.

## Rules that must always hold
1. A reading from an instrument past its calibration date never counts as evidence.
2. A reading passes only if it's within the limits even when the instrument is off by its whole uncertainty. Nothing is rounded.
3. A retest never erases a failure, and nothing that was signed is changed or removed.
4. The witness for a step is never the person who performed it, and a step that needs a witness doesn't count without one.
5. Steps are performed in the written order, and after a failure nothing more is performed until someone else, from quality, has ruled on it.
6. A requirement is reported as passed only if every step that verifies it has valid passing evidence, and every failure has been answered by an approved retest.
7. What the server has confirmed is still there after a crash or a power failure.
