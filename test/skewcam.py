# Runs and times the built program, for the scripts beside this file.
import json, os, subprocess, tempfile


# Returns the CPU time that a command takes, and what it prints.
def run(*arguments):
    before = os.times().children_user
    printed = subprocess.check_output([os.environ["PROGRAM"], *arguments], text=True)
    return os.times().children_user - before, printed


# Saves a scene as scene.json, and renders it. Returns the CPU time and the new folder.
def render(scene):
    with open("scene.json", "w") as file:
        json.dump(scene, file)
    folder = tempfile.mkdtemp(dir=".")
    seconds, _ = run("scene.json", folder)
    return seconds, folder


def box(left, top, width, height):
    return [[left, top], [left + width, top], [left + width, top + height], [left, top + height]]


# A scene with a full-size sensor, unless it's given another size.
def film(parts, lamp={"steady": 1}, **sensor):
    return {"sensor": {"width": 1920, "height": 1080, "row_delay_us": 15, **sensor},
            "lamp": lamp, "parts": parts}


# A blade at 3,000 rpm is lit by one flash in each long exposure.
strobed_blade = film(
    [{"number": 1, "shade": 200, "position": [960, 540], "spin": 18000, "symmetry": 2,
      "outline": box(-500, -30, 1000, 60)}],
    {"flashes": [{"level": 1000, "start_us": 17000, "duration_us": 20, "every_us": 40000}]},
    exposure_us=20000, frames=20, frame_period_us=40000)
