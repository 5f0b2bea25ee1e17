#!/bin/sh
# Lists and charts 20,000 slow frames, and one whose library calls are 20,000 deep. With --library,
# that has to take about as long as it does without.
set -eu

PYTHONPATH=$(dirname "$0") python3 -B - <<'END'
from timing import cpu_seconds

with open("game.rec", "w") as out:
    now = 0
    def record(stack, length):
        global now
        print(now, "frame", file=out)
        for name in stack:
            print(now, "enter", name, file=out)
        now += length
        for name in reversed(stack):
            print(now, "exit", name, file=out)
        print(now, "end", file=out)

    for at in range(100000):
        record([f"save{at % 3}", "pcall", "json"], 18000 if at % 5 == 0 else 9000)
    record(["deep"] + ["pcall"] * 20000 + ["json"], 30000)

for command in ["list", "chart"]:
    plain = cpu_seconds(command, "game.rec", "-o", "plain")
    moved = cpu_seconds(command, "game.rec", "-o", command, "--library", "json", "--library", "pcall")

    # The margin is for noise. A pass over the ordinary frames per slow frame is far slower.
    assert moved < plain * 3 + 1, f"{command} took {moved:.1f} s, and {plain:.1f} s without --library"

groups = [line.split(" slow")[0] for line in open("list") if line[0].isdigit()][1:]
assert groups == ["1. save0: 6,667", "2. save2: 6,667", "3. save1: 6,666", "4. deep: 1"], groups
END
