# Reviews

## 2027-01-08, a second look
Three bugs: two wrong culprits, and one missing tooltip. The review below compared verdicts with a model of the rules. This one compared them with planted causes, and looked at the chart, the files and the command line.

`a[100 b[5]]` is a call of `a` that takes 100 µs of its own and then calls `b` for 5 µs. Each input is one ordinary frame and then one slow frame, with the default budget and no options, unless it says otherwise.

### Bugs, worst first
1. **A shared helper takes the blame from the function that slowed down, for growth that was somewhere else.**
   - Input: `update[1000 pcall[ai[6000]]] render[pcall[draw[3000]]]`, then `update[11000 pcall[ai[6000]]] render[pcall[draw[9000]]]`.
   - Right answer: `update`. It grew most, by 10 ms, and all of that is its own time. README.md passes blame on only "if something inside it explains more than half of that growth", and nothing that `update` calls changed by a microsecond.
   - It gave: "pcall took 15.000 ms, usually 9.000 ms", above "own time: update +10.000 ms". `pcall` is neither of the two functions that slowed down. With `--library pcall` it blames `render`. With both frames wrapped in `main[…]` it blames `update`.
   - A smaller input: `ai[1000 ray[6000]] audio[100]`, then `ai[11000 ray[6000]] audio[100 ray[5001]]`. It blames `ray`, which grew half as much as `ai`, and only under `audio`. With `ray[5000]` it blames `ai`.
   - In 3,000 made-up games with shared helpers, each with two functions slowed in one frame, 19 went to a helper that hadn't slowed down itself.
   - README.md calls the culprit proved, and the claims allow this answer. The ticket about helpers (commit 55a3fdf) kept the candidates as they were, but also repeats the promise that's broken here.
2. **A new caller of the usual work is blamed, if the functions that it calls also ran more elsewhere.**
   - Input: `update[ai[5000] phys[5000]]`, then `update[retry[ai[5000] phys[5000]]] spawn[ai[4000] phys[4000]]`.
   - Right answer: `spawn`, which holds all 8 ms of the extra time, and is blamed if `retry` is taken away. `retry` only wraps what `update` always does, and `update` took exactly its usual time. README.md and NOTES.md both say that "a new caller of the usual work isn't blamed".
   - It gave: "retry took 10.000 ms, usually 0.000 ms". That input is a tie, which one more microsecond in `spawn` turns. But it also blames `retry` if the slow frame ends in `spawn[ai[4000]] hud[phys[4000]]`, which is no tie. Unlike case 3 in the review below, this needs no `--library`.
3. **Hovering over the bar of a frame that's within the budget gives no time.** This one is small.
   - Input: `chart` of `a[5000]`, then `a[20000]`.
   - Right answer: frame 1's bar gives 5.000 ms, since README.md says that "hovering over a bar gives its exact time". The owner may prefer to narrow that sentence.
   - It gave: an SVG in which only frame 2's bar has a tooltip. In the sample game, 90 of the 2,000 bars have one.

### For the owner to decide
1. **The picture may not show the culprit at all,** though its key says "the culprit in color". Take `update` around 1,000 times `think[12] alloc[1]`, then the same with `alloc[10]`. `alloc` is rightly blamed, and takes 10 of the 22 ms. But both frames show one gray block, "1000× think + 1000 more", and no bar or tooltip in them names `alloc`. Idle time that's blamed for 1,000 thin gaps gets no color or label either. Should a merged block show the culprit's share?
2. **A wait for the display that's recorded as a call takes the blame for the stutter before it.** `update[12000] vsync[4600]`, then `update[12000 gc[5000]] vsync[16333]`, blames `vsync`, which only waited longer because `gc` missed the display. README.md says to write `end` first, but nothing warns a user who didn't.
3. **A scene's only frame never has a culprit.** A scene of just `a[5000] load[500000]` gets "nothing grew enough to be blamed", and no `own time` line. README.md gives this limit for a scene that's slow throughout. It would hit a game that names a scene for each transition.
4. **Long names that differ only at the end look alike in the chart.** Two C# methods that share their first 136 characters get the same heading, and the line that gives the usual time is cut before the times. Hovering and `list` give them in full.

### What else was tried, and was right
- 3,000 made-up games with shared helpers, 10% jitter in every call and one planted stutter. Each was blamed on the right function.
- Charts of 216,000 and a million frames, by eye in a browser. The larger is 38 MB, and took 7 s to open.
- Every Unicode character in a function's and a scene's name, and each SVG parsed. Unicode spaces, UTF-16, bare CRs, NULs, and signed or fractional times.
- Input from `<(…)`, `/dev/stdin`, a file name that isn't UTF-8, and a pipe written 1 to 97 bytes at a time. `--out` to a named pipe, a link, a dangling link and `/dev/stdout`. A save that fails partway keeps the old file.
- Options before the file, given twice, and with values that are empty or begin with a dash.
- 4 million calls under a stack of 60, or spread over 2,000 functions (under 3 s each). 1,000 calls running across 50,000 frames took 1 s, though 2 GB for a recording of 0.8 MB.

## 2027-01-08, after `--library`
No bug found. The cases for the owner below all follow the written rules, but could mislead a user.

### What was tried
- 6,000 random recordings with libraries, scenes, skipping, recursion, ties and calls that cross frames. All 14,140 verdicts matched a separate model, written for this review from the rules of blame. A quarter were charted, and each SVG parsed.
- A recording cut at every byte, given twice over, and with CR LF. The list piped back in. Odd budgets, 18-digit times, and names with markup, control characters or 5,000 accents.
- `--out` naming the recording by a link, a hard link and standard input, and output that can't be written.
- A million calls in one frame, recursion 50,000 deep, and 10 million calls in 10,000 frames, mostly slow (8 s).
- The sample game's chart with `--library find_path`, by eye in a browser.

### For the owner to decide
Most harmful first. `a[100 b[5]]` is a call of `a` that takes 100 µs of its own and then calls `b` for 5 µs. Each input is one ordinary frame and then one slow frame, unless it says otherwise. In 1 to 3 the function `json` or `each` is named by `--library`.

1. **A bystander is blamed for one microsecond of noise.** These are the two open questions in NOTES.md.
   - `json[1000] hud[100 json[100]]`, then `json[21000] hud[101 json[100]]`. The frame is 4.534 ms over, and the verdict is "hud took 0.201 ms, usually 0.200 ms". With `hud[100 …]` it's `json`. With 20 µs of noise in `hud`, 100 such stutters split into 57 under `json` and 43 under `hud`.
   - `save[9000 json[1000]] hud[100 json[100]] draw[6000]`, then `save[1000 json[9000]] hud[101 json[100]] draw[9000]`. Again it's `hud`, though all of the extra `json` time was for `save`.
   - `hud` is blamed even if its `json` time fell. Should the library function keep the blame unless it grew for the caller, by some share?
2. **A library function that calls back sends the blame to the outer caller.** `world[each[10 enemy[10 each[100]]]]`, then the same with the inner `each[20000]`. Only `enemy`'s call slowed down, but `world` is blamed. The inner call counts for both, and the outer caller is usually named first. README.md's own example, `pcall`, nests like this. Should time count only for the nearest caller?
3. **A new caller of the usual library work is blamed.** `walk[json[10000]] save[json[1000]]`, then `run[json[10000]] save[json[9000]]`. `run` is blamed, though it only replaced `walk`, and the extra 8 ms was for `save`. That's the ticket's rule, but README.md and NOTES.md say of other blame that "a new caller of the usual work isn't blamed".
4. **A plain culprit is lost if only a twentieth of the frames are within the budget.** 50 frames of `draw[5000] ai[1000]`, then 950 of `draw[5000] ai[20000]`. All 950 go under "(no single culprit)", since slow frames make up half of the fastest tenth. With 60 and 940, `ai` is blamed. The output does say that it used the fastest tenth.
5. **A steady job takes the blame from a stutter on top of it,** as README.md warns. Two frames of `draw[5000]`, one of `draw[5000] ai[10000]`, then `draw[9000] ai[10000]`. The verdict is "ai took 10.000 ms, usually 0.000 ms", and `draw` isn't mentioned.
6. **`cat game.rec | slowframes chart - -o game.rec` replaces the recording,** with no warning. NOTES.md names this gap.
7. **Warnings pass a name's color codes to the terminal.** A function that never exits and has `ESC[8m`, which hides text, in its name is printed as it is. The list and the chart replace such characters.

Two unlikely shapes are slow. 100,000 slow frames that each have a different culprit took 38 s, where 20,000 took 2 s. 500 slow frames with a stack of 1,000 different functions took 20 s.
