#!/usr/bin/env python3
# What adds nothing to a picture must add little to its time. Each scene here is compared with a
# lean one, which leaves that out.
import json, os, subprocess, tempfile

too_slow = []


def box(left, top, width, height):
    return [[left, top], [left + width, top], [left + width, top + height], [left, top + height]]


def film(parts, lamp={"steady": 1}, **sensor):
    return {"sensor": {"width": 1920, "height": 1080, "row_delay_us": 15, **sensor},
            "lamp": lamp, "parts": parts}


# Returns the CPU time and the folder.
def render(scene):
    with open("scene.json", "w") as file:
        json.dump(scene, file)
    folder, before = tempfile.mkdtemp(dir="."), os.times().children_user
    subprocess.run([os.environ["PROGRAM"], "scene.json", folder], check=True)
    return os.times().children_user - before, folder


# The kinds of file that are named in `same` have to be the same in both. Returns the scene's folder.
def compare(name, scene, lean, same=[]):
    (seconds, folder), (lean_seconds, lean_folder) = render(scene), render(lean)
    for file in os.listdir(folder):
        if file.split("-")[0] in same:
            assert open(f"{folder}/{file}", "rb").read() == open(f"{lean_folder}/{file}", "rb").read(), (name, file)
    if seconds > 3 * lean_seconds + 0.5:
        too_slow.append(f"{name}: {seconds:.1f} s, but the lean scene took {lean_seconds:.1f} s")
    return folder


# A blade at 3,000 rpm is lit by one flash in each long exposure. The lean scene exposes just that.
blade = {"number": 1, "shade": 200, "position": [960, 540], "spin": 18000, "symmetry": 2,
         "outline": box(-500, -30, 1000, 60)}
flash = {"level": 1000, "start_us": 17000, "duration_us": 20, "every_us": 40000}
times = {"frames": 20, "frame_period_us": 40000}
folder = compare("strobed blade", film([blade], {"flashes": [flash]}, exposure_us=20000, **times),
                 film([blade], exposure_us=20, row_delay_us=0, start_us=17000, **times))

with open("found.jsonl", "w") as file:
    for frame in range(20):
        [part] = json.load(open(f"{folder}/truth-{frame:06}.json"))["flash"]["parts"]
        assert (part["angle"], part["seen"]["box"]) == (306.18, [641, 119, 1279, 961])
        print(json.dumps({"frame": frame, "box": [641, 119, 1279, 961], "position": [960, 540], "angle": 126}), file=file)
assert subprocess.check_output([os.environ["PROGRAM"], "score", folder, "found.jsonl"], text=True).splitlines() == [
    *(f'{{"frame":{frame},"result":"found","part":1,"line":{frame + 1},"offset":[0.000,0.000],"turn":0.180}}'
      for frame in range(20)),
    '{"frames":20,"found":20,"missed":0,"excused":0,"false":0,"recall":1.000,"precision":1.000,'
    '"distance":{"mean":0.000,"worst":0.000},"turn":{"mean":0.180,"worst":0.180}}',
]

assert not too_slow, too_slow
