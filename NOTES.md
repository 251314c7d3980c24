# Notes

## Open questions
- **Which way does a detection's number round when it's just halfway?** The ticket says only "to the
  nearest thousandth". I round toward the greater, as the truth's positions do, so -0.0005 is 0 and
  an angle rounds the same way as that angle plus 360.
- **Is `skewcam score out` a render?** It was one, of a scene file named `score`, and the way you
  render is to stay. So it still is, if there's such a file. Otherwise it's a score that lacks its
  DETECTIONS, and exits 2.

## Rules that must always hold
1. With no delay between rows and steady light, my picture is exactly an all-at-once exposure.
2. Each pixel's label is the topmost part at the middle of its row's exposure.
3. A row that a flash misses gets none of its light, and a row that it overlaps gets just the overlap.
4. No light is lost or counted twice for a part that moves less than its width in a nanosecond, and
   two parts that share an edge from corner to corner leave no seam.
5. The true positions that I score against belong to the picture and the map beside them.
6. A run never overwrites my files, or mixes its frames with another run's.
7. Every truth file, as saved, has every field that README.md describes, for every part.
8. A part's `seen` is null exactly when no pixel of that frame's map has its number.
9. Every detection is counted exactly once, as found, excused or false, and every due part exactly
   once, as found or missed.
10. The truth's `covered`, `unlit` and `at_border` agree with the map and picture beside them, row by
    row.
11. Scoring never makes or changes a file or folder.

## Other rules
- A part only slides and spins, at steady rates that may change at given times. It doesn't accelerate
  smoothly, tilt or change size, and there's no lens, noise or color.
- A longer exposure blurs more but isn't brighter, as if the gain followed it.
- A point is in a part if it's inside an odd number of its outline and holes. So where two holes
  overlap, or a hole sticks out of the outline, there's material, and an outline may cross itself.
- A sample that's exactly on a left or top edge is in the part, and one on a right or bottom edge isn't.
- An exposure or a flash includes its first nanosecond, but not the one at its end time. A middle that
  falls on half a nanosecond is rounded down.
- Frames may overlap in time, if `frame_period_us` is shorter than a real sensor could manage.
- A repeating flash can't last longer than its period, and doesn't fire before its start.
- The truth lists every part, in the scene's order, with an angle from 0 up to but not including 360.
- A run waits for any other that's writing to the same folder, and then refuses if that left files.
- A run keeps to the folder that it opened. If that's moved, the rest of the frames go with it, and if
  it's removed, the run stops with exit code 3.
- A run that's killed may leave one hidden, half-written file, whose name ends in `.saving~`.
- `symmetry` is taken on trust: it isn't checked against the outline, and changes no picture or map.
- A truth file is one that's named `truth-`, six digits and `.json`. A score ignores all other files,
  so it needs no pictures or maps, and frames may be missing. A truth file that's a link is refused.
- A truth file is damaged if it lacks any field, has a value that no run writes (such as an empty box,
  or more `unlit` than `pixels`), lists a part twice, or has a `frame` that isn't its name's.
- DETECTIONS may be a pipe, but not a link inside FOLDER that leads out of it.
- A score or a run that has waited a while for the folder says so on standard error.
- The truth files are all read before the detections. So if both are at fault, the exit code is 2.
- A detection's numbers are rounded before anything else, even the tests of their range and of an
  inside-out box. A box with no area is allowed, and overlaps nothing.
- A detection's `frame` is written without a point or an exponent. A line that gives one of its four
  fields twice is malformed, and a line of only white space is blank.
