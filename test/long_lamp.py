#!/usr/bin/env python3
# A light that blinks a code for 20 seconds, filmed at 30 frames a second.
import json, os, random, subprocess

random.seed(1)
flashes = [{"level": 1, "start_us": 100 * bit, "duration_us": 100}
           for bit in range(200_000) if random.random() < 0.5]
sensor = {"width": 8, "height": 1080, "exposure_us": 1000, "row_delay_us": 15,
          "frame_period_us": 33333, "frames": 600}
json.dump({"sensor": sensor, "lamp": {"flashes": flashes}, "background": 200, "parts": []},
          open("scene.json", "w"))
subprocess.run([os.environ["PROGRAM"], "scene.json", "out"], check=True)
seconds = os.times().children_user
assert seconds < 40, f"it took {seconds:.0f} s of CPU time"
