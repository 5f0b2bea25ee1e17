#!/bin/sh
# Lists and charts 100,000 frames in 20,000 scenes, which has to take about as long as one scene does.
set -eu

PYTHONPATH=$(dirname "$0") python3 -B - <<'END'
from timing import cpu_seconds
from xml.etree import ElementTree

def record(path, scene_count):
    with open(path, "w") as out:
        for at in range(100000):
            now, length = at * 20000, 18000 if at >= 80000 else 9000
            print(f"{now} scene s{at % scene_count}\n{now} frame\n{now} enter gc", file=out)
            print(f"{now + length} exit gc\n{now + length} end", file=out)

record("one.rec", 1)
record("many.rec", 20000)
skips = [word for number in range(0, 20000, 10) for word in ["--skip", f"s{number}"]]
for command in ["list", "chart"]:
    one = cpu_seconds(command, "one.rec", "-o", "one")
    many = cpu_seconds(command, "many.rec", "-o", command, *skips)

    # The margin is for noise, and the longer output. A pass over the frames per scene is far slower.
    assert many < one * 3 + 1, f"{command} took {many:.1f} s, and {one:.1f} s for one scene"

lines = open("list").read().splitlines()
assert lines[0] == "18,000 of 90,000 frames went over the 16.667 ms budget.", lines[0]
assert lines[2:20002] == [
    f"  s{number}: " + ("1 of 5 frames over, 4 ordinary" if number % 10 else "5 frames skipped")
    for number in range(20000)
], "the scenes' lines are wrong"

classes = [shape.get("class") for shape in ElementTree.parse("chart").getroot()]
assert [classes.count(each) for each in ["scene", "hatching", "slow"]] == [100000, 10000, 18000]
END
