#!/usr/bin/env python3
# Each list in a scene can grow with the length of the film. Whatever a frame can't see must leave
# its files as they were, and must cost no more for many rows than for one.
import json, os, subprocess, tempfile

opens, count = 1_000_000, 60_000
square = [[0, 0], [4, 0], [4, 4], [0, 4]]
blade = {"number": 1, "shade": 200, "outline": [[0, 0], [4, 0], [4, 16384]], "spin": 1}
flash = {"level": 1, "start_us": opens + 5000, "duration_us": 300}

# The frame takes less than 20 ms. Half of these times are before it, and half are after it.
times = [10 * index + (index >= count // 2) * opens for index in range(count)]
unseen = {
    "flashes": {"flashes": [{**flash, "start_us": time} for time in times]},
    "strobes": {"flashes": [{**flash, "start_us": time, "every_us": 2 * opens} for time in times]},
    "changes": {"changes": [{"time_us": time} for time in times]},
    "parts": {"parts": [
        {"number": index + 2, "shade": 9, "outline": square, "velocity": [1000, 0],
         "position": [-time / 1000, index % 16384]}
        for index, time in enumerate(times)
    ]},
}


# Returns the CPU time, the picture and the map.
def render(height, flashes=[], changes=[], parts=[]):
    sensor = {"width": 4, "height": height, "exposure_us": 1000, "row_delay_us": 1, "start_us": opens}
    scene = {"sensor": sensor, "lamp": {"steady": 0.3, "flashes": flashes + [flash]},
             "parts": [{**blade, "changes": changes}] + parts}
    with open("scene.json", "w") as file:
        json.dump(scene, file)
    folder, before = tempfile.mkdtemp(dir="."), os.times().children_user
    subprocess.run([os.environ["PROGRAM"], "scene.json", folder], check=True)
    files = [open(f"{folder}/{name}-000000.png", "rb").read() for name in ["picture", "labels"]]
    return os.times().children_user - before, files


for_rows, expected = render(16384)
too_slow = []
for name, extras in unseen.items():
    (for_extras, _), (for_both, files) = render(1, **extras), render(16384, **extras)
    assert files == expected, name
    if for_both > 3 * (for_rows + for_extras) + 0.5:
        too_slow.append(f"{name}: {for_both:.1f} s, but {for_rows + for_extras:.1f} s apart")
assert not too_slow, too_slow
