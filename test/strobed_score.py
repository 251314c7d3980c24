#!/usr/bin/env python3
# A full-size film of a strobed blade is scored where the flash shows the blade.
import json
from skewcam import render, run, strobed_blade

_, folder = render(strobed_blade)
with open("found.jsonl", "w") as file:
    for frame in range(20):
        [part] = json.load(open(f"{folder}/truth-{frame:06}.json"))["flash"]["parts"]
        assert (part["angle"], part["seen"]["box"]) == (306.18, [641, 119, 1279, 961])
        print(json.dumps({"frame": frame, "box": [641, 119, 1279, 961], "position": [960, 540], "angle": 126}), file=file)

_, score = run("score", folder, "found.jsonl")
assert score.splitlines() == [
    *(f'{{"frame":{frame},"result":"found","part":1,"line":{frame + 1},"offset":[0.000,0.000],"turn":0.180}}'
      for frame in range(20)),
    '{"frames":20,"found":20,"missed":0,"excused":0,"false":0,"recall":1.000,"precision":1.000,'
    '"distance":{"mean":0.000,"worst":0.000},"turn":{"mean":0.180,"worst":0.180}}',
]
