# skewcam

Renders flat, moving parts as a rolling-shutter camera sees them, for testing a robot's vision. Each
row is exposed a little later than the one above, so a part on a conveyor leans, a fan's blades bend,
and a flickering lamp leaves bands. Each picture comes with a map of part numbers and the parts' true
positions, to score the vision software against.

    stet build
    tmp/main examples/conveyor.json tmp/frames

The folder must be new or empty. The exit code is 1 for a mistake in the scene, 2 if the run couldn't
start, and 3 if a frame couldn't be written.

## The scene
```json
{
  "sensor": {"width": 320, "height": 240, "exposure_us": 200, "row_delay_us": 30},
  "lamp": {"steady": 0.7, "flicker": {"level": 0.3, "period_us": 10000}},
  "parts": [
    {"number": 1, "shade": 220, "outline": [[0, 0], [60, 0], [60, 160], [0, 160]],
     "position": [80, 40], "velocity": [8000, 0]}
  ]
}
```
Lengths are in pixels from the sensor's top left corner, with y running down. Angles are in degrees,
clockwise, rates are per second, and times are in microseconds. A number may have three decimal
places, or six for a lamp's level. One with more is refused, and so is an unknown field.

| Field | Default | Meaning |
|-|-|-|
| **sensor** | | |
| `width`, `height` | needed | Up to 16,384 pixels |
| `exposure_us` | needed | How long each row is open, up to a second |
| `row_delay_us` | needed | How much later a row opens than the one above. 0 is a global shutter |
| `start_us` | 0 | When the first frame's top row opens |
| `frames` | 1 | Up to a million |
| `frame_period_us` | see right | By default the exposure, or the height times the delay if that's longer |
| `samples` | 4 | A pixel averages a grid of this many points each way: 1, 2, 4 or 8 |
| **lamp** | `{"steady": 1}` | The sum of these three |
| `steady` | 0 | A constant level |
| `flicker` | none | `level`, `period_us`, and `peak_us` (0): a cosine between 0 and the level, with a peak at that time |
| `flashes` | none | A list of `level`, `start_us` and `duration_us`. With `every_us` one repeats, as a strobe or a dimmed LED does |
| **background** | 0 | Its shade, from 0 to 255 |
| **parts** | needed | A list, in which each lies on top of those before it |
| `number` | needed | Its label, from 1 to 65,535. No two are the same |
| `shade` | needed | From 0 to 255 |
| `outline`, `holes` | needed, none | A list of `[x, y]` around the part's own origin, and a list of such lists |
| `position`, `angle` | `[0, 0]`, 0 | Its origin and its turn about that origin, at time 0 |
| `velocity`, `spin` | `[0, 0]`, 0 | How fast those change |
| `changes` | none | A list, in order, of `time_us` with a new `velocity`, `spin` or both |

To keep the arithmetic exact, lengths and levels go up to a million, rates to a billion, and times
to 10^11 (about 28 hours). Lengths and rates may be negative, and an angle is from -360 to 360.

## What it writes
- `picture-000000.png` is 8-bit gray. A pixel is the shade of what's on top times the lamp's level,
  averaged over its samples and its row's exposure, then rounded and capped at 255.
- `labels-000000.png` is 16-bit gray. A pixel is the number of the topmost part at its center, in the
  middle of its row's exposure, or 0. Small numbers look black in a viewer.
- `truth-000000.json` has `frame`, `time_us`, `top_row_time_us`, `row_delay_us` and `parts`. Every part
  has `number`, `position`, `angle` and `seen`, in that order. The position and the angle are those at
  `time_us`, the middle of the whole frame's exposure. `seen` describes the part's pixels in the map:
  how many `pixels`, the left, top, right and bottom edges of their `box`, and their `center`. It's
  null if there are none, as for a part that's out of view, covered, or on no pixel's center. Row n was
  labeled at `top_row_time_us` + n × `row_delay_us`. This file is saved last, so a frame that has it
  is complete.

## How it works
Time is counted in nanoseconds. For each line of samples, `crossing` solves in integers the
nanosecond at which each edge passes each sample, `sweep` puts those in order, and `camera` adds up
the lamp's light between them. So a sliding part's blur is exact, however fast or thin the part is.
A spinning part turns in steps, in each of which every corner follows a chord of its circle, and
`swing` solves the crossings of those edges. It never jumps, so it can't skip a sample or rest on
one, and parts on one pivot take the same steps. Three things are approximate: a turned corner is
rounded to 0.001 pixel, a flicker has 1,024 steps to a period, and a chord is up to 0.004 pixel
inside its circle.

On four cores, a 1920×1080 frame of 200 sliding gears takes 0.08 s, and one of ten large gears at
3,000 rpm takes 1 s. The time grows with the blurred area, with how many parts overlap, and with how
far a spinning part's rim goes during an exposure.

## What's proved
- Each row opens one delay after the row above, for the whole exposure time. With no delay, all rows
  are open over the same time.
- A flash gives its level in each nanosecond that it's on, and nothing in any other. Over a time that
  all flashes miss, the lamp gives only its steady and flickering light. The flicker's wave, and
  picking out the flashes that reach a row, are only tested.
- For an edge that slides, the solver finds exactly the nanoseconds in which each sample is level
  with it and on or right of it, and can't overflow.
- A pixel's total is rounded to the nearest gray level, up to 255.
- The program changes no files except by making the folder, locking it and saving new files.

## What's only tested
That these pieces add up to the right files is tested, and not proved:
- Pictures, maps and true positions equal those of a slow camera that looks at every sample in every
  nanosecond, on generated scenes.
- A saved truth file has every field for every part, and a part's `seen` is null exactly when the saved
  map has none of its pixels, on generated scenes.
- With no delay and steady light, a picture equals an all-at-once exposure. Each label is the topmost
  part in the middle of its row's exposure. A flash changes no row that it misses. Parts that share an
  edge leave no seam.
- A spin's steps stay within 0.004 pixel, and two runs into one folder don't mix their frames.
- A separate camera in Python, with floats and smooth turns, reads the built program's files for one
  scene. It agrees on every label, and on every pixel to within one gray level and a quarter.

Outside the edge solver, overflows and indexes that the compiler can't rule out are checked at run time.
