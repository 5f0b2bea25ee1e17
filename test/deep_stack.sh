#!/bin/sh
# Slows one of 3,000 functions that all run inside each other, so that every one is a candidate.
set -eu

python3 - > deep.rec <<'END'
names = [f"f{number}" for number in range(3000)] * 2 + ["f1500"]
now = 0
for delay in [0, 10000]:
    print(now, "frame")
    for name in names:
        print(now, "enter", name)
    now += 10000 + delay
    for name in reversed(names):
        print(now, "exit", name)
    print(now, "end")
END

"$PROGRAM" list deep.rec -o list.txt
grep -qF 'f1500 took 20.000 ms, usually 10.000 ms' list.txt || { cat list.txt; exit 1; }
