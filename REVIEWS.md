# Reviews

## 2027-01-08, after `--library`
No bug found. The cases for the owner below all follow the written rules, but could mislead a user.

### What was tried
- 6,000 random recordings with libraries, scenes, skipping, recursion, ties and calls that cross frames. All 14,140 verdicts matched a separate model, written for this review from the rules of blame. A quarter were charted, and each SVG parsed.
- A recording cut at every byte, given twice over, and with CR LF. The list piped back in. Odd budgets, 18-digit times, and names with markup, control characters or 5,000 accents.
- `--out` naming the recording by a link, a hard link and standard input, and output that can't be written.
- A million calls in one frame, recursion 50,000 deep, and 10 million calls in 10,000 frames, mostly slow (8 s).
- The sample game's chart with `--library find_path`, by eye in a browser.

### For the owner to decide
Most harmful first. `a[100 b[5]]` is a call of `a` that takes 100 µs of its own and then calls `b` for 5 µs. Each input is one ordinary frame and then one slow frame, unless it says otherwise. In 1 to 3 the function `json` or `each` is named by `--library`.

1. **A bystander is blamed for one microsecond of noise.** These are the two open questions in NOTES.md.
   - `json[1000] hud[100 json[100]]`, then `json[21000] hud[101 json[100]]`. The frame is 4.534 ms over, and the verdict is "hud took 0.201 ms, usually 0.200 ms". With `hud[100 …]` it's `json`. With 20 µs of noise in `hud`, 100 such stutters split into 57 under `json` and 43 under `hud`.
   - `save[9000 json[1000]] hud[100 json[100]] draw[6000]`, then `save[1000 json[9000]] hud[101 json[100]] draw[9000]`. Again it's `hud`, though all of the extra `json` time was for `save`.
   - `hud` is blamed even if its `json` time fell. Should the library function keep the blame unless it grew for the caller, by some share?
2. **A library function that calls back sends the blame to the outer caller.** `world[each[10 enemy[10 each[100]]]]`, then the same with the inner `each[20000]`. Only `enemy`'s call slowed down, but `world` is blamed. The inner call counts for both, and the outer caller is usually named first. README.md's own example, `pcall`, nests like this. Should time count only for the nearest caller?
3. **A new caller of the usual library work is blamed.** `walk[json[10000]] save[json[1000]]`, then `run[json[10000]] save[json[9000]]`. `run` is blamed, though it only replaced `walk`, and the extra 8 ms was for `save`. That's the ticket's rule, but README.md and NOTES.md say of other blame that "a new caller of the usual work isn't blamed".
4. **A plain culprit is lost if only a twentieth of the frames are within the budget.** 50 frames of `draw[5000] ai[1000]`, then 950 of `draw[5000] ai[20000]`. All 950 go under "(no single culprit)", since slow frames make up half of the fastest tenth. With 60 and 940, `ai` is blamed. The output does say that it used the fastest tenth.
5. **A steady job takes the blame from a stutter on top of it,** as README.md warns. Two frames of `draw[5000]`, one of `draw[5000] ai[10000]`, then `draw[9000] ai[10000]`. The verdict is "ai took 10.000 ms, usually 0.000 ms", and `draw` isn't mentioned.
6. **`cat game.rec | slowframes chart - -o game.rec` replaces the recording,** with no warning. NOTES.md names this gap.
7. **Warnings pass a name's color codes to the terminal.** A function that never exits and has `ESC[8m`, which hides text, in its name is printed as it is. The list and the chart replace such characters.

Two unlikely shapes are slow. 100,000 slow frames that each have a different culprit took 38 s, where 20,000 took 2 s. 500 slow frames with a stack of 1,000 different functions took 20 s.
