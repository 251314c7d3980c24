# Reviews

## 2027-01-09, of 7a9d9e6
Two bugs, neither in `--resume` or the score. No panic, and no file lost.

### Bugs, worst first
**1. A strobed scene takes minutes where seconds would do.** A blade turns at 3,000 rpm, and the only
light is a 20 µs flash in each frame. The exposure is long, so that every row is open for the flash:
```json
{"sensor": {"width": 1920, "height": 1080, "exposure_us": 20000, "row_delay_us": 15,
            "frames": 100, "frame_period_us": 40000},
 "lamp": {"flashes": [{"level": 1000, "start_us": 17000, "duration_us": 20, "every_us": 40000}]},
 "parts": [{"number": 1, "shade": 200, "position": [960, 540], "spin": 18000,
            "outline": [[-500, -30], [500, -30], [500, 30], [-500, 30]]}]}
```
- It should take seconds, since 99.9% of each exposure is dark and adds nothing. Exposing just the
  flash (`exposure_us` 20, `row_delay_us` 0, the sensor's `start_us` 17000, `level` 1) takes 1.2 s.
  Its frame 7 has the same picture, but for 44 pixels that differ by up to 4 levels.
- It took 163 s on four cores, and 608 s of CPU time. README.md does say that the time grows with how
  far a part turns. But SPEC.md asks for flashes, and this is the usual way to strobe a rolling shutter.

**2. A thin part loses or gains light below rule 4's speed limit.** This hair moves 0.625 of its width
in a nanosecond. No conveyor comes near that, but the rule promises it:
```json
{"sensor": {"width": 8, "height": 1, "exposure_us": 10, "row_delay_us": 0}, "lamp": {"steady": 6250},
 "parts": [{"number": 1, "shade": 100, "position": [-1.004, 0], "velocity": [6250000, 0],
            "outline": [[0, -5], [0.01, -5], [0.01, 5], [0, 5]]}]}
```
- Every pixel should be 100: a shade of 100, times 6,250, for 1.6 ns of 10,000. NOTES.md's rule 4 says
  that no light is lost or counted twice for a part that moves less than its width in a nanosecond.
- Every pixel was 63. From `[-1, 0]` they were all 125, as they also were at half that speed.
- A slow hair breaks the rule too, if it's turned. With `velocity` `[6250, 0]`, `exposure_us` 10000,
  `position` `[-6, 0]` and `angle` 45, every pixel should be 141 (100 × √2), and was 150.

### For the owner to decide
These look deliberate, or are gaps that README.md or NOTES.md names. Each was tried.
- **Should `--resume` check a finished frame's picture and map?** With one picture emptied and one map
  cut to 40 bytes, as by a copy that stopped, it counted both frames as kept and exited 0. It did the
  same with another scene's picture and map beside this scene's truth, and with a truth whose `box`
  had been edited. So exit 0 doesn't mean that the folder is sound.
- **Should `score` refuse a folder with two scenes' truths?** With frame 2 copied in from another
  scene's run, it scored all four frames with no warning, though the truths' `scene` fields differ.
- **Should SCENE be allowed to be a link inside FOLDER that leads out of it?** After
  `ln -s ../s.json out/s.json`, `skewcam out/s.json out --resume` exits 2 with "access is denied" and
  advice about package.stet. NOTES.md gives that limit only for DETECTIONS.
- NOTES.md calls a truth damaged if it has any value that no run writes. One with a negative `time_us`
  or a `center` of `[-900, 900]` is accepted. The score uses neither.
- Already known, and as described: a resumed older run's kept truths lack `scene`, and a corner
  partway along a turned edge opens a crack (one stray label of 0 in 50 frames).

### What else was tried, and was right
- 7,400 random scenes against a separate camera that turns parts smoothly: labels, positions, angles,
  boxes and centers, and grays where the exposure was up to 40 ns. 1,100 had numbers at their limits.
- 7,600 random scores against a separate scorer in exact fractions, with many ties.
- Odd spellings of numbers in scenes, detections and `--overlap`; malformed lines; and each field of a
  truth left out or null.
- 190 rounds of stopping up to three `--resume` runs at once, by four signals. The frames came out
  byte for byte. Also a failing write, closed output, and an older build's run of this scene or another.
- Links, pipes and folders named like a killed run's leftover; odd file names; a run inside another's
  folder; and pipes and a lock that stall for 200 s.
- Large scenes: 20,000 corners, 40,000 holes, 200,000 changes, 20,000 piled parts, and 16,384 × 16,384
  in stripes (9 s, 3 GB). A million listed flashes add about 9 ms to each frame.
