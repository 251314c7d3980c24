# Notes

## Open questions
None.

## Rules that must always hold
1. With no delay between rows and steady light, my picture is exactly an all-at-once exposure.
2. Each pixel's label is the topmost part at the middle of its row's exposure.
3. A row that a flash misses gets none of its light, and a row that it overlaps gets just the overlap.
4. No light is lost or counted twice, except that an edge may pass a sample up to a nanosecond early or
   late, and a turned edge may be 0.005 pixel out of place. Two parts that share an edge from corner to
   corner leave no seam.
5. The true positions that I score against belong to the picture and the map beside them. In a strobed
   frame, I'm scored against where the parts were in the middle of the flash.
6. A run never overwrites my files, or mixes its frames with another run's.
7. Every truth file, as saved, has every field that README.md describes, for every part.
8. A part's `seen` is null exactly when no pixel of that frame's map has its number. Inside `flash`,
   here and in rule 10, the map is the one that labeling every row at the flash's time would give.
9. Every detection is counted exactly once, as found, excused or false, and every due part exactly
   once, as found or missed.
10. The truth's `covered`, `unlit` and `at_border` agree with the map and picture beside them, row by
    row.
11. Scoring never makes or changes a file or folder.
12. However often a run is stopped and resumed, its frames come out byte for byte as if it had never
    stopped.
13. `kept` and `rendered` add up to the scene's `frames`.

## Other rules
- A part only slides and spins, at steady rates that may change at given times. It doesn't accelerate
  smoothly, tilt or change size, and there's no lens, noise or color.
- A longer exposure blurs more but isn't brighter, as if the gain followed it.
- A point is in a part if it's inside an odd number of its outline and holes. So where two holes
  overlap, or a hole sticks out of the outline, there's material, and an outline may cross itself.
- A sample that's exactly on a left or top edge is in the part, and one on a right or bottom edge isn't.
- An exposure or a flash includes its first nanosecond, but not the one at its end time. A middle that
  falls on half a nanosecond is rounded down.
- Frames may overlap in time, if `frame_period_us` is shorter than a real sensor could manage.
- A repeating flash can't last longer than its period, and doesn't fire before its start.
- Each flash in the list, and each repeat of one, is a firing of its own, even if it touches or overlaps
  another. So two alike at the same time don't strobe a frame, and nor does a level of 0.
- The truth lists every part, in the scene's order, with an angle from 0 up to but not including 360.
- A run waits for any other that's writing to the same folder, and only then looks at what's there.
- A run keeps to the folder that it opened. If that's moved, the rest of the frames go with it, and if
  it's removed, the run stops with exit code 3.
- A run that's killed may leave one hidden, half-written file, whose name ends in `.saving~`.
- A frame's file is one with just the name that a run gives it. `--resume` ignores all other files.
- `--resume` never replaces a file. It exits 2 if one of a frame that was cut short isn't what the
  scene gives, or if a link or a folder has the name of a frame's file. That goes for frames beyond
  `frames` too.
- A finished frame is known by its truth's `scene`. Its picture and map aren't read.
- A truth that an earlier version saved stays as it is, so it may lack a fresh run's `flash` or `scene`.
- A scene is the same if only its spacing, its fields' order or the spelling of its numbers differs,
  or if a default is written out, other than `frame_period_us`'s.
- If `--resume` can't print its line, the exit code is 3, though the frames are complete.
- `skewcam score out` renders if there's a scene file named `score`, and otherwise exits 2.
- `symmetry` is taken on trust: it isn't checked against the outline, and changes no picture or map.
- A truth file is one that's named `truth-`, six digits and `.json`. A score ignores all other files,
  so it needs no pictures or maps, and frames may be missing. A truth file that's a link is refused.
- A truth file is damaged if it lacks any field, has a value that no run writes (such as an empty box,
  or more `unlit` than `pixels`), lists a part twice, or has a `frame` that isn't its name's. The
  same goes for its `flash`, which may be left out but can't be null.
- DETECTIONS may be a pipe, but not a link inside FOLDER that leads out of it.
- A score or a run that has waited a while for the folder says so on standard error.
- The truth files are all read before the detections. So if both are at fault, the exit code is 2.
- A detection's numbers are rounded before anything else, even the tests of their range and of an
  inside-out box. Halves round toward the greater, so -0.0005 is 0.
- A box with no area is allowed, and overlaps nothing.
- A detection's `frame` is written without a point or an exponent. A line that gives one of its four
  fields twice is malformed, and a line of only white space is blank.
