#!/usr/bin/env python3
# What adds nothing to a picture must add little to its time. Most scenes here are compared with a
# lean one, which leaves that out.
import math, os, random
from skewcam import box, film, render, strobed_blade

random.seed(1)
too_slow = []


def expect_within(name, seconds, limit):
    if seconds >= limit:
        too_slow.append(f"{name}: {seconds:.1f} s of CPU time, but the limit is {limit:.1f} s")


# The kinds of file that are named in `same` have to be the same in both. If what's left out has a
# cost that can't be helped, `allowed` is that many seconds.
def compare(name, scene, lean, same=[], allowed=0):
    (seconds, folder), (lean_seconds, lean_folder) = render(scene), render(lean)
    for file in {*os.listdir(folder), *os.listdir(lean_folder)}:
        if file.split("-")[0] in same:
            assert open(f"{folder}/{file}", "rb").read() == open(f"{lean_folder}/{file}", "rb").read(), (name, file)
    expect_within(name, seconds, 3 * (lean_seconds + allowed) + 0.5)


# The lean scene exposes just the blade's flash.
compare("strobed blade", strobed_blade,
        film(strobed_blade["parts"], exposure_us=20, row_delay_us=0, start_us=17000, frames=20, frame_period_us=40000))

# Any fast part, under any lamp that's dark but for a few brief firings, which may miss some rows.
for case in range(8):
    count, gap, start = random.randint(1, 3), random.randint(3000, 6000), random.randint(2000, 18000)
    motion = {"spin": random.choice([-1, 1]) * random.randint(18000, 40000), "velocity": [random.randint(-9000, 9000), 0]}
    if case % 4 == 3:
        count, motion = 1, {"velocity": [random.randint(20000, 40000), 0]}
    parts = [{"number": 1, "shade": 200, "position": [960, 540], **motion, "outline": box(-900, -400, 1800, 800),
              "holes": [box(x, -300, 20, 600) for x in range(-800, 800, 500 if "spin" in motion else 40)]}]
    flash = {"level": 1000, "start_us": start, "duration_us": random.randint(1, 20)}
    flashes = [{**flash, "start_us": start + gap * n} for n in range(count)]
    if case % 4 == 1:
        flashes = [{**flash, "every_us": gap}]
    lamp = {"flashes": flashes, **random.choice([{}, {"flicker": {"level": 0, "period_us": 10000}}])}
    lamp["flashes"] += random.choice([[], [{"level": 0, "start_us": 0, "duration_us": 40000}]])
    lean = film(parts, exposure_us=flash["duration_us"], row_delay_us=0, start_us=start, frames=count, frame_period_us=gap)
    compare(f"dark lamp {case}", film(parts, lamp, exposure_us=20000), lean)

# A punched strip slides by, and 3% of it is in view. The lean scene has it in 105 pieces.
def strip(number, left, width):
    return {"number": number, "shade": 200, "velocity": [-3000, 0], "outline": box(left, 0, width, 1080),
            "holes": [box(x + 20, y + 20, 20, 20) for x in range(left, left + width, 60) for y in range(0, 1080, 60)]}


times = {"exposure_us": 200, "frames": 10, "frame_period_us": 33333, "start_us": 5_000_000}
compare("long strip", film([strip(1, 0, 63000)], **times),
        film([strip(n + 1, 600 * n, 600) for n in range(105)], **times), same=["picture"])

# Any long part, at any angle, with holes in it or teeth on its outline. The lean one is as long, but
# has just those that come near.
def rack(places, has_teeth, **motion):
    teeth = [corner for x in places for corner in [[x, 0], [x, -30], [x + 10, -30], [x + 10, 0]]]
    return {"number": 1, "shade": 200, "position": [960, 540], **motion,
            "outline": [[-200_000, 0], *(teeth if has_teeth else []), [200_000, 0], [200_000, 300], [-200_000, 300]],
            "holes": [] if has_teeth else [box(x, 100, 10, 30) for x in places]}


for case in range(8):
    motion = {"angle": [0, 90, random.randint(1, 359), random.randint(1, 359)][case // 2],
              "velocity": [random.randint(-3000, 3000), random.randint(-3000, 3000)]}
    whole, near = (film([rack(range(-reach, reach, 20), case % 2, **motion)], exposure_us=200, frames=4)
                   for reach in [199_000, 2000])
    compare(f"long part {case}", whole, near, same=["picture", "labels"])

# A table turns at 1 rpm with 4,800 discs on it. The lean scene has just those that come near.
def disc(x, y, radius, corners):
    turns = [math.tau * n / corners for n in range(corners)]
    return [[round(x + radius * math.cos(turn), 3), round(y + radius * math.sin(turn), 3)] for turn in turns]


discs = [{"number": n + 1, "shade": 200, "outline": disc(0, n % 8 * 110 - 10000, 40, 80), "spin": 6,
          "position": [960, 10100], "angle": (n // 8 - 300) * 6 / 10} for n in range(4800)]
times = {"exposure_us": 1000, "frames": 10, "frame_period_us": 33333}
compare("rotary table", film(discs, **times), film([part for part in discs if -28 < part["angle"] < 8], **times),
        same=["picture", "labels"])

# Any table, with its pivot on any side of the view, whose spin may change during a frame. Its discs
# are parts of their own, or are holes in one part. The lean one has just those that start near.
def table(places, are_holes, radius, **motion):
    rings = [disc(x, y, 12, 24) for x, y in places]
    if are_holes:
        return [{"number": 1, "shade": 200, "outline": box(-radius, -radius, 2 * radius, 2 * radius), "holes": rings, **motion}]
    return [{"number": n + 1, "shade": 200, "outline": ring, **motion} for n, ring in enumerate(rings)]


for case in range(8):
    radius, heading = random.randint(10_000, 30_000), random.uniform(0, math.tau)
    rim = (radius * math.cos(heading), radius * math.sin(heading))
    spin = random.choice([-1, 1]) * random.randint(1, 20)
    motion = {"position": [round(960 - rim[0]), round(540 - rim[1])], "spin": spin,
              "changes": random.choice([[], [{"time_us": 9000, "spin": -spin, "velocity": [500, 0]}]])}
    places = sorted(disc(0, 0, radius, 2000), key=lambda place: math.dist(place, rim))
    whole, near = (film(table(kept, case % 2, radius + 50, **motion), exposure_us=200, frames=4)
                   for kept in [places, [place for place in places if math.dist(place, rim) < 2500]])
    compare(f"table {case}", whole, near, same=["picture", "labels"])

# Each list in a scene can grow with the length of the film. What a frame can't see of one must cost
# no more for many rows than for one.
opens, count = 1_000_000, 60_000
flash = {"level": 1, "start_us": opens + 5000, "duration_us": 300}


def column(height, flashes=[], changes=[], parts=[]):
    blade = {"number": 1, "shade": 200, "outline": [[0, 0], [4, 0], [4, 16384]], "spin": 1, "changes": changes}
    return film([blade] + parts, {"steady": 0.3, "flashes": flashes + [flash]},
                width=4, height=height, exposure_us=1000, row_delay_us=1, start_us=opens)


# The frame takes less than 20 ms. Half of these times are before it, and half are after it.
times = [10 * index + (index >= count // 2) * opens for index in range(count)]
unseen = {
    "flashes": {"flashes": [{**flash, "start_us": time} for time in times]},
    "strobes": {"flashes": [{**flash, "start_us": time, "every_us": 2 * opens} for time in times]},
    "changes": {"changes": [{"time_us": time} for time in times]},
    "parts": {"parts": [
        {"number": index + 2, "shade": 9, "outline": box(0, 0, 4, 4), "velocity": [1000, 0],
         "position": [-time / 1000, index % 16384]}
        for index, time in enumerate(times)
    ]},
}
for name, extras in unseen.items():
    for_one_row, _ = render(column(1, **extras))
    compare(f"unseen {name}", column(16384, **extras), column(16384), same=["picture", "labels"], allowed=for_one_row)

# A light blinks a code for 20 seconds, and is filmed at 30 frames a second. Its flashes are spread
# over the whole film, so there's no lean scene.
random.seed(1)
flashes = [{"level": 1, "start_us": 100 * bit, "duration_us": 100} for bit in range(200_000) if random.random() < 0.5]
blinking = film([], {"flashes": flashes}, width=8, exposure_us=1000, frames=600, frame_period_us=33333)
seconds, _ = render({**blinking, "background": 200})
expect_within("blinking lamp", seconds, 40)

assert not too_slow, too_slow
