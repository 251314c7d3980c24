#!/usr/bin/env python3
# Reads the built program's files with zlib, and compares them with a camera that's written from
# README.md alone. That camera uses floats, turns parts smoothly and samples time, so it shares none
# of the program's steps or integer arithmetic.
import json, math, os, struct, subprocess, zlib

scene = {
    "sensor": {"width": 40, "height": 30, "exposure_us": 1500, "row_delay_us": 330.5,
               "start_us": 250, "frames": 2, "frame_period_us": 12000, "samples": 2},
    "lamp": {"steady": 0.3, "flicker": {"level": 0.6, "period_us": 8333.333, "peak_us": 1000},
             "flashes": [{"level": 0.5, "start_us": 14000, "duration_us": 750, "every_us": 6000}]},
    "background": 60,
    "parts": [
        {"number": 700, "shade": 220, "position": [-3.137, 4.211], "angle": 10,
         "velocity": [1500.5, 100], "changes": [{"time_us": 16000, "velocity": [-900, 0]}],
         "outline": [[0, 0], [14, 0], [14, 20], [0, 20]], "holes": [[[3, 3], [11, 5], [6, 15]]]},
        {"number": 2, "shade": 10, "position": [22.319, 15.173], "spin": -17003,
         "outline": [[-14, -2], [14, -2], [14, 2], [-14, 2]]},
    ],
}
sensor, lamp = scene["sensor"], scene["lamp"]


def read_png(path):
    data, at, chunks = open(path, "rb").read(), 8, {}
    assert data[:8] == b"\x89PNG\r\n\x1a\n"
    while at < len(data):
        end = at + 8 + int.from_bytes(data[at:at + 4], "big")
        assert zlib.crc32(data[at + 4:end]) == int.from_bytes(data[end:end + 4], "big")
        chunks[data[at + 4:at + 8]], at = data[at + 8:end], end + 4
    assert list(chunks) == [b"IHDR", b"IDAT", b"IEND"]
    width, height, depth, rest = struct.unpack(">IIBI", chunks[b"IHDR"])
    assert (width, height, rest) == (sensor["width"], sensor["height"], 0)
    layout = f">B{width}{'B' if depth == 8 else 'H'}"
    rows = list(struct.iter_unpack(layout, zlib.decompress(chunks[b"IDAT"])))
    assert len(rows) == height and all(row[0] == 0 for row in rows)
    return [row[1:] for row in rows]


def level(us):
    flicker, [flash] = lamp["flicker"], lamp["flashes"]
    wave = (1 + math.cos(math.tau * (us - flicker["peak_us"]) / flicker["period_us"])) / 2
    since = us - flash["start_us"]
    is_lit = since >= 0 and since % flash["every_us"] < flash["duration_us"]
    return lamp["steady"] + flicker["level"] * wave + flash["level"] * is_lit


def pose(part, us):
    at, velocity, since = complex(*part["position"]), complex(*part.get("velocity", [0, 0])), 0
    for change in part.get("changes", []):
        if change["time_us"] <= us:
            at += velocity * (change["time_us"] - since) / 1e6
            velocity, since = complex(*change["velocity"]), change["time_us"]
    return at + velocity * (us - since) / 1e6, part.get("angle", 0) + part.get("spin", 0) * us / 1e6


# Returns a function that gives the topmost part at any x, on the line at y.
def line_at(y, us, parts=scene["parts"]):
    layers = []
    for part in reversed(parts):
        at, degrees = pose(part, us)
        turn = complex(math.cos(math.radians(degrees)), math.sin(math.radians(degrees)))
        xs = []
        for ring in [part["outline"]] + part.get("holes", []):
            points = [at + complex(*point) * turn for point in ring]
            for a, b in zip(points, points[1:] + points[:1]):
                if (a.imag <= y) != (b.imag <= y):
                    xs.append(a.real + (y - a.imag) * (b - a).real / (b - a).imag)
        layers.append((part, xs))
    background = {"number": 0, "shade": scene["background"]}
    return lambda x: next((p for p, xs in layers if sum(c <= x for c in xs) % 2), background)


json.dump(scene, open("scene.json", "w"))
subprocess.run([os.environ["PROGRAM"], "scene.json", "out"], check=True)
moments, width, exposure = 300, sensor["width"], sensor["exposure_us"]
for frame in range(sensor["frames"]):
    picture = read_png(f"out/picture-{frame:06}.png")
    labels = read_png(f"out/labels-{frame:06}.png")
    start = sensor["start_us"] + frame * sensor["frame_period_us"]
    for row in range(sensor["height"]):
        opens = start + row * sensor["row_delay_us"]
        top = line_at(row + 0.5, opens + exposure / 2)
        assert labels[row] == tuple(top(x + 0.5)["number"] for x in range(width)), (frame, row)
        light = [0] * width
        for moment in range(moments):
            us = opens + exposure * (moment + 0.5) / moments
            for y in (row + 0.25, row + 0.75):
                top, share = line_at(y, us), level(us) / moments / 4
                for x in range(width):
                    light[x] += share * (top(x + 0.25)["shade"] + top(x + 0.75)["shade"])
        # Rounding takes half a gray level. The sampled time takes nearly all the rest.
        worst = max(abs(min(light[x], 255) - picture[row][x]) for x in range(width))
        assert worst < 1.25, (frame, row, worst)

    truth = json.load(open(f"out/truth-{frame:06}.json"))
    assert truth["time_us"] == (start + opens + exposure) / 2
    for layer, (part, told) in enumerate(zip(scene["parts"], truth["parts"])):
        at, degrees = pose(part, truth["time_us"])
        assert abs(complex(*told["position"]) - at) < 0.001
        assert abs(told["angle"] - degrees % 360) < 0.001
        assert told["seen"]["pixels"] == sum(row.count(part["number"]) for row in labels)
        bare = 0
        for row in range(sensor["height"]):
            us = truth["top_row_time_us"] + row * truth["row_delay_us"]
            top = line_at(row + 0.5, us, scene["parts"][:layer + 1])
            bare += sum(top(x + 0.5) is part for x in range(width))
        assert told["seen"]["covered"] == bare - told["seen"]["pixels"]
