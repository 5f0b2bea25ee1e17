# Notes

## Open questions about the spec
- **What does a recording look like?** The spec gives no format. We read plain lines that any script can print (see README.md), for one thread.
- **What's an ordinary frame in a game that's nearly always slow?** Ordinary frames are those within the budget. If that's fewer than a tenth of all frames, we use the fastest tenth and say so. Otherwise one empty loading frame could make every function look as if it grew.
- **Is the culprit a function or a call stack?** We take it to be a function, so a garbage collection is one cause wherever it strikes.

## Rules that must always hold
1. Every microsecond of a frame belongs to exactly one call, or to idle time.
2. A function is never blamed for a frame in which it took no longer than usual, however expensive it is.
3. Every frame that's over the budget is in exactly one group, with the others that share its culprit. No other frame is in a group.
4. A group's example is a real frame of that group, and a typical one.
5. An example and the ordinary frame below it are drawn at the same scale.
6. No call vanishes from a picture. One that's too thin to draw is in a marked block, which keeps the total.
7. A recording that makes no sense is refused with its line number, and never charted.
