# Reviews

## 2027-01-09, of 7a9d9e6
Two bugs, neither in `--resume` or the score. No panic, and no file lost.

### Bugs, worst first
**1. A strobed scene takes minutes where seconds would do.** A blade turns at 3,000 rpm, and the only
light is a 20 µs flash in each frame. The exposure is long, so that every row is open for the flash:
```json
{"sensor": {"width": 1920, "height": 1080, "exposure_us": 20000, "row_delay_us": 15,
            "frames": 100, "frame_period_us": 40000},
 "lamp": {"flashes": [{"level": 1000, "start_us": 17000, "duration_us": 20, "every_us": 40000}]},
 "parts": [{"number": 1, "shade": 200, "position": [960, 540], "spin": 18000,
            "outline": [[-500, -30], [500, -30], [500, 30], [-500, 30]]}]}
```
- It should take seconds, since 99.9% of each exposure is dark and adds nothing. Exposing just the
  flash (`exposure_us` 20, `row_delay_us` 0, the sensor's `start_us` 17000, `level` 1) takes 1.2 s.
  Its frame 7 has the same picture, but for 44 pixels that differ by up to 4 levels.
- It took 163 s on four cores, and 608 s of CPU time. README.md does say that the time grows with how
  far a part turns. But SPEC.md asks for flashes, and this is the usual way to strobe a rolling shutter.

**2. A thin part loses or gains light below rule 4's speed limit.** This hair moves 0.625 of its width
in a nanosecond. No conveyor comes near that, but the rule promises it:
```json
{"sensor": {"width": 8, "height": 1, "exposure_us": 10, "row_delay_us": 0}, "lamp": {"steady": 6250},
 "parts": [{"number": 1, "shade": 100, "position": [-1.004, 0], "velocity": [6250000, 0],
            "outline": [[0, -5], [0.01, -5], [0.01, 5], [0, 5]]}]}
```
- Every pixel should be 100: a shade of 100, times 6,250, for 1.6 ns of 10,000. NOTES.md's rule 4 says
  that no light is lost or counted twice for a part that moves less than its width in a nanosecond.
- Every pixel was 63. From `[-1, 0]` they were all 125, as they also were at half that speed.
- A slow hair breaks the rule too, if it's turned. With `velocity` `[6250, 0]`, `exposure_us` 10000,
  `position` `[-6, 0]` and `angle` 45, every pixel should be 141 (100 × √2), and was 150.

### For the owner to decide
These look deliberate, or are gaps that README.md or NOTES.md names. Each was tried.
- **Should `--resume` check a finished frame's picture and map?** With one picture emptied and one map
  cut to 40 bytes, as by a copy that stopped, it counted both frames as kept and exited 0. It did the
  same with another scene's picture and map beside this scene's truth, and with a truth whose `box`
  had been edited. So exit 0 doesn't mean that the folder is sound.
- **Should `score` refuse a folder with two scenes' truths?** With frame 2 copied in from another
  scene's run, it scored all four frames with no warning, though the truths' `scene` fields differ.
- **Should SCENE be allowed to be a link inside FOLDER that leads out of it?** After
  `ln -s ../s.json out/s.json`, `skewcam out/s.json out --resume` exits 2 with "access is denied" and
  advice about package.stet. NOTES.md gives that limit only for DETECTIONS.
- NOTES.md calls a truth damaged if it has any value that no run writes. One with a negative `time_us`
  or a `center` of `[-900, 900]` is accepted. The score uses neither.
- Already known, and as described: a resumed older run's kept truths lack `scene`, and a corner
  partway along a turned edge opens a crack (one stray label of 0 in 50 frames).

### What else was tried, and was right
- 7,400 random scenes against a separate camera that turns parts smoothly: labels, positions, angles,
  boxes and centers, and grays where the exposure was up to 40 ns. 1,100 had numbers at their limits.
- 7,600 random scores against a separate scorer in exact fractions, with many ties.
- Odd spellings of numbers in scenes, detections and `--overlap`; malformed lines; and each field of a
  truth left out or null.
- 190 rounds of stopping up to three `--resume` runs at once, by four signals. The frames came out
  byte for byte. Also a failing write, closed output, and an older build's run of this scene or another.
- Links, pipes and folders named like a killed run's leftover; odd file names; a run inside another's
  folder; and pipes and a lock that stall for 200 s.
- Large scenes: 20,000 corners, 40,000 holes, 200,000 changes, 20,000 piled parts, and 16,384 × 16,384
  in stripes (9 s, 3 GB). A million listed flashes add about 9 ms to each frame.

## 2027-01-09, a second look, of b720643
Three bugs, all of them long films that take about ten times as long as they need to. No wrong pixel,
no panic, and no file lost. The times are on four cores, and each script writes the scenes to compare.

### Bugs, worst first
**1. A long part pays in every frame for all of it that's out of view.** A punched strip goes by for 20
seconds, and the camera sees 3% of it at a time:
```python
import json
box = lambda x, y, w, h: [[x, y], [x + w, y], [x + w, y + h], [x, y + h]]
strip = lambda n, left, w: {"number": n, "shade": 200, "velocity": [-3000, 0],
    "outline": box(left, 0, w, 1080),
    "holes": [box(x + 20, y + 20, 20, 20) for x in range(left, left + w, 60) for y in range(0, 1080, 60)]}
sensor = {"width": 1920, "height": 1080, "exposure_us": 200, "row_delay_us": 15,
          "frames": 600, "frame_period_us": 33333}
json.dump({"sensor": sensor, "parts": [strip(1, 0, 63000)]}, open("whole.json", "w"))
json.dump({"sensor": sensor, "parts": [strip(n + 1, 600 * n, 600) for n in range(105)]}, open("cut.json", "w"))
```
- `whole.json` should take seconds. `cut.json` is the same strip in 105 pieces, and gives the same 600
  pictures, byte for byte, in 13 s. A user can't just cut it, since that changes the maps and truths.
- It took 158 s. A longer film needs a longer strip, which makes each frame slower too. README.md's
  list of what the time grows with has nothing like this.

**2. Spinning parts that are out of view cost time in every row.** A large rotary table turns at 1 rpm
with 4,800 discs on it, and the camera sees about 160 at its rim:
```python
import json, math
disc = lambda r: [[round(40 * math.cos(k * math.tau / 80), 3),
                   round(40 * math.sin(k * math.tau / 80) - r, 3)] for k in range(80)]
parts = [{"number": n + 1, "shade": 200, "outline": disc(10000 - n % 8 * 110), "spin": 6,
          "position": [960, 10100], "angle": (n // 8 - 300) * 6 / 10} for n in range(4800)]
sensor = {"width": 1920, "height": 1080, "exposure_us": 1000, "row_delay_us": 15,
          "frames": 100, "frame_period_us": 33333}
for name, kept in [("all", parts), ("near", [p for p in parts if -28 < p["angle"] < 8])]:
    json.dump({"sensor": sensor, "parts": kept}, open(name + ".json", "w"))
```
- `all.json` should take about as long as `near.json`, which has the same pictures and maps, byte for
  byte, and takes 7.6 s. README.md says that parts "that miss a frame cost nothing for each of its rows".
- It took 55 s. With a `height` of 1 it took 0.2 s, so the cost is in the rows.

**3. A dimmed LED is ten times slower if its pulses are listed.** `every_us` has no end, so listing is
the only way to describe an LED that's turned down or off during the film. This one pulses at 25 kHz:
```python
import json
square = [[0, 0], [60, 0], [60, 60], [0, 60]]
parts = [{"number": n + 1, "shade": 200, "outline": square, "velocity": [-3000, 0],
          "position": [n // 10 * 100, n % 10 * 100]} for n in range(2000)]
sensor = {"width": 1920, "height": 1080, "exposure_us": 10000, "row_delay_us": 15,
          "frames": 150, "frame_period_us": 33333}
pulse = {"level": 2, "start_us": 0, "duration_us": 20}
for name, flashes in [("every", [{**pulse, "every_us": 40}]),
                      ("listed", [{**pulse, "start_us": 40 * n} for n in range(125000)])]:
    json.dump({"sensor": sensor, "lamp": {"flashes": flashes}, "parts": parts}, open(name + ".json", "w"))
```
- `listed.json` should take seconds. `every.json` is the same light, and gives the same pictures and
  maps, byte for byte, in 15 s.
- It took 143 s. README.md does say that the time grows with the listed flashes that reach a row.

### For the owner to decide
The first three follow the rules as they're written, but mark correct vision software as wrong, with
no warning. Each was tried on a 320 × 240 sensor with a `row_delay_us` of 30.
- **Should a strobed part be scored where the picture shows it?** A 40-pixel square starts at
  `[50, 100]` and moves right at 8,000 pixels a second. The exposure is 20 ms, and the only light is a
  20 µs flash of level 1000 at 8,000 µs. The picture shows it sharply at `[114, 100, 155, 140]`. But the
  truth's `box` is `[154, 100, 203, 140]`, where it was in the dark, in mid-exposure. A detection of
  just what's pictured is `false`, the part is `missed`, and `recall` is 0. SPEC.md asks for those
  labels, but rule 5 says that the true positions belong to the picture too.
- **Should a part be due in a blank picture?** With a shade of 200 and a `steady` of 0.002, every pixel
  is 0. With a `steady` of 6 and a `background` of 45, every pixel is 255. Both times `unlit` is 0, and
  the part is `missed`.
- **Should a part be due if something hides where it leaves the frame?** One with 10 of its 110 columns
  in view is `missed` once a rail 2 pixels wide covers the left border, since `at_border` is then false.
- A number with too many places, if it's written with an exponent, is said to be "out of range". That's
  so for a position of `1e-05`, and for Python's `100 * sin(pi)`. The message for `1.2345` is right.
- A scene's `"shade": 200.0` is refused, though a position of `["2", 2]`, with its quotes, is accepted.
  README.md says neither.

### What else was tried, and was right
- 1,500 random lamps against an exact cosine and exact flashes, with exposures up to a second and
  starts up to 27 hours in. Every row was within 0.71 of a gray level.
- 1,200 random fans of triangles, a quarter turn apart, that start, stop and change their spin during
  an exposure. Under a lamp of level 1,000,000, no seam let any light through.
- Pictures and maps with runs of every length up to 1,100, read back by zlib.
- The time for vibrating parts, a speed that changes at 10 kHz, and a spin that changes at 2 kHz.
- The scene and the detections through pipes; a score piped into another; a folder that's `.`, a link
  or not UTF-8; byte-order marks, UTF-16 and escaped field names; one core; and 12 open files at most.
- A user's file that takes a frame's name during a run, and one that's hard-linked to a leftover's
  name. Both were left as they were.
