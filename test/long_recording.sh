#!/bin/sh
# Charts and lists 20,000 frames, which hold three million calls, and checks that the SVG is valid XML.
set -eu

"$PROGRAM" sample --frames 20000 | "$PROGRAM" chart - -o chart.svg
"$PROGRAM" sample --frames 20000 | "$PROGRAM" list - -o list.txt

sed -n 's/^[0-9]*\. \(.*\): .*/\1/p' list.txt | sort > culprits
printf '%s\n' collect_garbage find_path load_texture spawn_wave | diff - culprits

python3 - "$(grep -c '^  frame ' list.txt)" <<'END'
import sys
from xml.etree import ElementTree

shapes = list(ElementTree.parse("chart.svg").getroot())
slow = [shape for shape in shapes if shape.get("class") == "slow"]
[fast] = [shape for shape in shapes if shape.get("class") == "fast"]
assert len(slow) == int(sys.argv[1]), "the chart and the list have different slow frames"
assert len(slow) + fast.get("d").count("M") == 20000, "not every frame has a bar"
END
