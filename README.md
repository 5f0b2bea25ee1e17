# slowframes

Finds out why a game stutters. From a recording of when each function starts and ends, it draws a bar per frame against the time budget, and groups the slow frames that share a culprit. For each group it draws one real frame as nested bars, above an ordinary frame at the same scale.

Build it with `stet release -o out/slowframes`, and try it on a made-up game:

    out/slowframes sample > game.rec
    out/slowframes chart game.rec -o game.svg
    out/slowframes list game.rec --budget 20ms

`chart` makes the SVG. Open it in a browser, where hovering over a bar gives its exact time. `list` gives every slow frame as text, with its culprit and the functions that account for its overrun. Both read standard input if the file is `-`, and print unless you give `-o`. The budget is 16.667ms unless you set it.

The exit code is 1 for a recording that makes no sense, 2 for a wrong option or a file that can't be read, and 3 if the output can't be saved.

## Recording a game
Have your script write a line for each event, beginning with the time in whole microseconds:

    # Comments and blank lines are skipped.
    0 frame
    100 enter update
    900 enter find path (ai.lua:40)
    4200 exit find path (ai.lua:40)
    5000 exit update
    9000 end
    16667 frame
    39000 end

A name is the rest of its line. Times never go back, and `exit` names the innermost call that's running. A frame lasts until `end` or the next `frame`. Write `end` before you wait for the display, or that wait counts as part of the frame.

## How blame works
A function's *total* time includes what it calls, and its *own* time doesn't. Its *usual* time is its median over the frames within the budget.

In a slow frame, the tool finds the function whose total grew most beyond the usual, over all its callers. If something inside it explains more than half of that growth, the blame passes to the innermost such function. So `update` isn't blamed for a garbage collection inside it, but `spawn_wave` is blamed for its many small calls. Idle time can be a culprit too. If nothing grew by a quarter of the overrun, the frame goes under "(no single culprit)".

A helper can run at many depths, so "innermost" goes by time. The *candidates* are the functions that explain more than half of that growth, including the one that grew most.
- A candidate is passed over if another ran inside its calls, at any depth, for more than half of that growth.
- If each of two ran inside the other for that long, then between those two, only the one whose own time grew less is passed over. If their own times grew equally, neither is.
- Of the candidates that are left, or of all if none is left, the one that grew most is blamed. A tie goes to the one that the recording names first.

## What's checked
Proved:
- A frame's idle time and its calls' own times add up to exactly its length.
- Nothing is blamed for a frame unless its total there is above its usual time, by at least a quarter of the overrun. Working out totals and usual times is only tested.
- If one candidate was found to run inside each of the others, and its own time was found to grow more than theirs, it's the one that's chosen. Finding the candidates and those times is only tested, and so are the other cases of "innermost".
- Each frame that's over the budget is in exactly one group, with all the others that share its culprit, and no other frame is in a group.
- A group's example is one of its frames, with the median overrun.
- A frame's blocks count as many calls as the frame has. The merged blocks together keep the thin calls' time, and any other block is one call at its true length.

Only tested: reading and refusing recordings, which call each microsecond goes to, each merged block's own total, and all of the text and drawing, including the shared scale. One test plants stutters in the sample game, and expects just those to be found. Others make up games with shared helpers, and expect the only function that was slowed to be blamed, and every culprit to match a plain model of the rules.

Checked at run time: overflow and indexes.

The whole recording is held in memory. One of 100,000 frames and 16 million calls took about 4 seconds and 1.2 GB.
