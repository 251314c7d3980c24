# Notes

## Open questions
None.

## Rules that must always hold
1. With no delay between rows and steady light, my picture is exactly an all-at-once exposure.
2. Each pixel's label is the topmost part at the middle of its row's exposure.
3. A row that a flash misses gets none of its light, and a row that it overlaps gets just the overlap.
4. No light is lost or counted twice, except that an edge may pass a sample up to a nanosecond early or
   late, and a turned edge may be 0.005 pixel out of place. Two parts that share an edge from corner to
   corner leave no seam.
5. Every truth file, as saved, has every field that README.md describes, for every part.
6. The truth that I score against belongs to the picture and the map beside it. A part's `seen` is null
   exactly when no pixel of the map has its number, and its `covered`, `unlit` and `at_border` agree
   with the map and the picture, row by row. In a strobed frame, I'm scored against where the parts
   were in the middle of the flash, and inside `flash` the map is the one that labeling every row at
   that time would give.
7. Every detection is counted exactly once, as found, excused or false, and every due part exactly
   once, as found or missed.
8. My files are safe. A run never overwrites one, even with `--resume`, or mixes its frames with
   another run's. Scoring never makes or changes a file or folder.
9. However often a run is stopped and resumed, its frames come out byte for byte as if it had never
   stopped, and `kept` and `rendered` add up to the scene's `frames`.

## Other rules

### The scene
- A part only slides and spins, at steady rates that may change at given times. It doesn't accelerate
  smoothly, tilt or change size, and there's no lens, noise or color.
- A longer exposure blurs more but isn't brighter, as if the gain followed it.
- A point is in a part if it's inside an odd number of its outline and holes. So where two holes
  overlap, or a hole sticks out of the outline, there's material, and an outline may cross itself.
- A sample that's exactly on a left or top edge is in the part, and one on a right or bottom edge isn't.
- An exposure or a flash includes its first nanosecond, but not the one at its end time. A middle that
  falls on half a nanosecond is rounded down.
- Frames may overlap in time, if `frame_period_us` is shorter than a real sensor could manage.
- A repeating flash can't last longer than its period, and doesn't fire before its start.
- Each flash in the list, and each repeat of one, is a firing of its own, even if it touches or overlaps
  another. So two alike at the same time don't strobe a frame, and nor does a level of 0.
- `symmetry` is taken on trust, and isn't checked against the outline.
- `skewcam score out` renders if there's a scene file named `score`, and otherwise exits 2.

### The folder
- A frame's file is one with just the name that a run gives it, with six digits. A score ignores all
  files but the truths, so it needs no pictures or maps, and frames may be missing.
- A link or a folder in place of a frame's file makes `--resume` exit 2, even beyond `frames`. A score
  refuses a truth file that's a link.
- A run waits for any other that's writing to the same folder, and only then looks at what's there. A
  run or a score that has waited a while says so on standard error.
- A run keeps to the folder that it opened. If that's moved, the rest of the frames go with it, and if
  it's removed, the run stops with exit code 3.
- A run that's killed may leave one hidden, half-written file, whose name ends in `.saving~`.
- For `--resume`, a scene is the same if only its spacing, its fields' order or the spelling of its
  numbers differs, or if a default is written out, other than `frame_period_us`'s.
- If `--resume` can't print its line, the exit code is 3, though the frames are complete.

### Truths and detections
- A truth's `angle` is from 0 up to but not including 360.
- A truth file is damaged in just these cases, which apply inside its `flash` too:
  - It isn't JSON, gives a field twice, or has a value of the wrong kind or with too many decimal places.
  - It lacks a field other than `flash` and `scene`, or its `flash` is null.
  - Its `frame` isn't its name's, or it lists a part twice.
  - A `number`, `symmetry` or `angle` is out of its range, or a `position` is farther than any part can
    go.
  - A `box` is empty or inside out, or a `box` or `covered` doesn't fit the largest sensor.
  - `pixels` isn't from 1 to the area of its `box`, or `unlit` isn't from 0 to `pixels`.
- So a truth's times and a `center` may be any numbers, even negative ones, which the score doesn't use.
  Its `scene` may be any text, or null, and unknown fields are ignored.
- The truth files are all read before the detections. So if both are at fault, the exit code is 2.
- DETECTIONS may be a pipe.
- A detection's numbers are rounded before anything else, even the tests of their range and of an
  inside-out box. Halves round toward the greater, so -0.0005 is 0.
- A detection's box may have no area, and then overlaps nothing.
- A detection's `frame` is written without a point or an exponent. A line that gives one of its four
  fields twice is malformed, and a line of only white space is blank.
