#!/usr/bin/env python3
# Runs the built program on the largest sensor, with the most samples and the most parts.
import json, zlib
from skewcam import render, run

side, count = 16384, 65535

# Each square has a cell of 64 pixels to itself. It moves a pixel in 1024 rows, which shears the
# grid, but leaves every row of every square 8 pixels wide.
parts = [
    {"number": index + 1, "shade": 200, "outline": [[0, 0], [8, 0], [8, 8], [0, 8]],
     "position": [index % 256 * 64, index // 256 * 64], "velocity": [976.562, 0]}
    for index in range(count)
]
sensor = {"width": side, "height": side, "exposure_us": 500, "row_delay_us": 1, "samples": 8}
rendering, folder = render({"sensor": sensor, "parts": parts})

# The frame is finished, so resuming doesn't render it again.
resuming, counts = run("scene.json", folder, "--resume")
assert counts == '{"kept":1,"rendered":0}\n'
assert resuming < rendering / 2, f"resuming took {resuming:.1f} s, and rendering {rendering:.1f} s"

truth = json.load(open(f"{folder}/truth-000000.json"))
assert [part["seen"]["pixels"] for part in truth["parts"]] == [64] * count
assert truth["parts"][-1]["seen"]["box"] == [254 * 64 + 16, 255 * 64, 254 * 64 + 24, 255 * 64 + 8]

for name, depth in [("picture", 1), ("labels", 2)]:
    stream = zlib.decompressobj()
    data = open(f"{folder}/{name}-000000.png", "rb").read()
    data, size = data[data.index(b"IDAT") + 4:], 0
    while not stream.eof:
        piece = stream.decompress(data, 1 << 24)
        assert piece or stream.eof, "the data is cut short"
        data, size = stream.unconsumed_tail, size + len(piece)
    assert size == side * (1 + depth * side)

# Each part is detected twice, a pixel off and then exactly. Those on the top and left edges are excused.
with open("found.jsonl", "w") as file:
    for shift in [1, 0]:
        for part in truth["parts"]:
            left, top, right, bottom = part["seen"]["box"]
            print(json.dumps({"frame": 0, "box": [left + shift, top, right + shift, bottom]}), file=file)
seconds, score = run("score", folder, "found.jsonl")
*verdicts, summary = map(json.loads, score.splitlines())
assert [verdict["line"] for verdict in verdicts] == [*range(count + 1, 2 * count + 1), *range(1, count + 1)]
at_border = sum(part["seen"]["at_border"] for part in truth["parts"])
assert (summary["found"], summary["excused"], summary["false"]) == (count - at_border, at_border, count)
assert at_border == 256 + 4  # The shear takes the left column off the edge after row 262.
assert seconds < 8, f"scoring took {seconds:.0f} s of CPU time"
