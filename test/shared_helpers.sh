#!/bin/sh
# Slows each of 1,000 systems in turn, inside a helper that they all call. Each needs the helper's
# usual time inside it, and that has to take about as long as slowing the systems themselves.
set -eu

PYTHONPATH=$(dirname "$0") python3 -B - <<'END'
from timing import cpu_seconds

def record(path, own_delay, helper_delay):
    with open(path, "w") as out:
        now = 0
        for at in range(2000):
            lines = [f"{now} frame"]
            for system in range(1000):
                is_slowed = at == system * 2
                lines.append(f"{now} enter s{system}")
                now += 1 + is_slowed * own_delay
                lines.append(f"{now} enter ray")
                now += 14 + is_slowed * helper_delay
                lines += [f"{now} exit ray", f"{now} exit s{system}"]
            print(*lines, f"{now} end", sep="\n", file=out)

record("own.rec", 9000, 0)
record("helper.rec", 0, 9000)
own = cpu_seconds("list", "own.rec", "-o", "own")
helper = cpu_seconds("list", "helper.rec", "-o", "helper")

# The margin is for noise. A pass over the ordinary frames per system is far slower.
assert helper < own * 3 + 1, f"it took {helper:.1f} s, and {own:.1f} s without the helper's delays"

def groups(path):
    return [line.split(" slow")[0] for line in open(path) if line[0].isdigit()][1:]

assert groups("own") == [f"{system + 1}. s{system}: 1" for system in range(1000)], groups("own")
assert groups("helper") == ["1. ray: 1,000"], groups("helper")
END
