# skewcam

skewcam makes test pictures for a robot's vision software. You describe some flat, moving parts, a
sensor and a lamp, and it renders the frames that a cheap rolling-shutter camera would take of them.
Such a camera exposes each row a little later than the one above. So a part on a conveyor leans, a fan's
blades bend, and a flickering lamp leaves bands.

Each picture comes with a map of which part is at each pixel, and with the parts' true positions. Once
your software has looked at the pictures, skewcam can score what it found against those.

## Try it
Run these commands in this folder. The first builds the program as `tmp/main`, which the rest of this
page calls `skewcam`.

    stet build
    tmp/main examples/conveyor.json tmp/frames
    tmp/main score tmp/frames examples/detections.jsonl

The second command renders three frames, in which two parts slide toward a spinning fan. Open
`tmp/frames/picture-000000.png` to see the first. To run it again, remove `tmp/frames`.

The third scores examples/detections.jsonl, which stands in for your software's answers. It prints a line
for each part and each false detection, and ends with this summary. One part was missed, and one detection
was of nothing.
```json
{"frames":3,"found":8,"missed":1,"excused":0,"false":1,"recall":0.889,"precision":0.889,"distance":{"mean":0.526,"worst":1.900},"turn":{"mean":1.040,"worst":1.920}}
```

The next sections say how to [render](#rendering), [resume](#resuming) and [score](#scoring). After them
come the [limits](#limits) that you may meet, [what's proved](#whats-proved) and
[what's only tested](#whats-only-tested).

## Rendering
`skewcam SCENE FOLDER` reads a scene from a JSON file, and saves its frames in a folder that's new or
empty. It prints nothing if it succeeds. The exit code is 1 for a mistake in the scene, 2 if the run
couldn't start, and 3 if a frame couldn't be written.

### The scene
In this scene, a bar slides to the right under a lamp that flickers.
```json
{
  "sensor": {"width": 320, "height": 240, "exposure_us": 200, "row_delay_us": 30},
  "lamp": {"steady": 0.7, "flicker": {"level": 0.3, "period_us": 10000}},
  "parts": [
    {"number": 1, "shade": 220, "outline": [[0, 0], [60, 0], [60, 160], [0, 160]],
     "position": [80, 40], "velocity": [8000, 0]}
  ]
}
```
Lengths are in pixels from the sensor's top left corner, with y running down. Angles are in degrees,
clockwise, rates are per second, and times are in microseconds. An unknown field is refused, and so is
a number that's beyond the [limits](#in-the-scenes-numbers).

| Field | Default | Meaning |
|-|-|-|
| **sensor** | | |
| `width`, `height` | needed | Up to 16,384 pixels |
| `exposure_us` | needed | How long each row is open, up to a second |
| `row_delay_us` | needed | How much later a row opens than the one above. 0 is a global shutter |
| `start_us` | 0 | When the first frame's top row opens |
| `frames` | 1 | Up to a million |
| `frame_period_us` | see right | By default the exposure, or the height times the delay if that's longer |
| `samples` | 4 | A pixel averages a grid of this many points each way: 1, 2, 4 or 8 |
| **lamp** | `{"steady": 1}` | The sum of these three |
| `steady` | 0 | A constant level |
| `flicker` | none | `level`, `period_us`, and `peak_us` (0): a cosine between 0 and the level, with a peak at that time |
| `flashes` | none | A list of `level`, `start_us` and `duration_us`. With `every_us` one repeats, as a strobe or a dimmed LED does |
| **background** | 0 | Its shade, from 0 to 255 |
| **parts** | needed | A list, in which each lies on top of those before it |
| `number` | needed | Its label, from 1 to 65,535. No two are the same |
| `shade` | needed | From 0 to 255 |
| `outline`, `holes` | needed, none | A list of `[x, y]` around the part's own origin, and a list of such lists |
| `position`, `angle` | `[0, 0]`, 0 | Its origin and its turn about that origin, at time 0 |
| `velocity`, `spin` | `[0, 0]`, 0 | How fast those change |
| `changes` | none | A list, in order, of `time_us` with a new `velocity`, `spin` or both |
| `symmetry` | 1 | From 1 to 360: it looks the same every 360/`symmetry` degrees. Only the score uses it |

### What it writes
Each frame is three files, which have its number in their names.

- `picture-000000.png` is 8-bit gray. A pixel is the shade of what's on top times the lamp's level,
  averaged over its samples and its row's exposure, then rounded and capped at 255.
- `labels-000000.png` is 16-bit gray. A pixel is the number of the topmost part at its center, in the
  middle of its row's exposure, or 0. Small numbers look black in a viewer.
- `truth-000000.json` says where the parts really were. It's saved last, so a frame that has it is
  complete.

A truth has these fields:
- `frame` is the frame's number, and `time_us` is the middle of the whole frame's exposure.
- `top_row_time_us` and `row_delay_us` say when the map was made. Row n was labeled at
  `top_row_time_us` + n × `row_delay_us`.
- `parts` lists every part, in the scene's order. Each has `number`, `position`, `angle`, `seen` and
  `symmetry`, in that order. The position and the angle are those at `time_us`.
- `flash` is only there if the frame is [strobed](#strobed-frames).
- `scene` is a SHA-256 fingerprint of everything in the scene but `frames`.

A part's `seen` describes its pixels in the map. It's null if there are none, as for a part that's out
of view, covered, or on no pixel's center. Otherwise it has these fields, in this order:
- `pixels` is how many there are, `box` is their left, top, right and bottom edges, and `center` is
  their center.
- `covered` is how many more pixels of the map it would have with no parts above it.
- `unlit` is how many of its `pixels` are in rows so dark that a shade of 255 would come out as 0.
- `at_border` is whether any of its `pixels` is in the first or last row or column.

### Strobed frames
A frame is *strobed* if every row is open for the whole of one firing of a flash, and gets more than
half of its light from that firing. Its picture shows the parts where they were in the flash, but its
map still has them in mid-exposure. So its truth has a `flash`, with `time_us`, the firing's middle,
and `parts` in the usual form and order. Those positions and angles are the ones at that time. Each
`seen` describes the map that labeling every row at that time would give, which isn't saved, and
`unlit` still goes by the picture's rows. The score takes all that it needs of such a frame from `flash`.

## Resuming
`skewcam SCENE FOLDER --resume` carries on with a run that stopped, or whose `frames` you've raised.
It keeps each frame that has its picture, map and truth, and renders the others in order, saving just
their missing files. Frames beyond `frames` stay, and aren't counted. Other files are ignored, and a
new or empty folder gets every frame. When it's done it prints one line, and if it fails, none:
```json
{"kept":2,"rendered":2}
```
Only `frames` may have changed. If the folder has a frame of any other scene, it exits 2 and saves
nothing. A finished frame is known by its truth's `scene`. One that was cut short, or whose truth is
too old to have a `scene`, is first rendered in memory, and is refused if its files differ. A truth that
an earlier version saved stays as it is, so it may lack a fresh run's `flash` or `scene`.

## Scoring
`skewcam score FOLDER DETECTIONS` compares what your software found with the truths in a folder. It waits
for any run that's writing there, and scores every frame that has a truth file. Each nonblank line of
DETECTIONS is a JSON object for one thing that was found:
```json
{"frame": 1, "box": [3, 2, 7, 6], "position": [3.35, 1.6], "angle": 359}
```
The `box` is left, top, right and bottom. `position` and `angle` may be null or left out, and other
fields are ignored. Frames come in any order, and lines count from 1, blank ones too. Coordinates and
angles go up to ten million either way, with any decimals or an exponent, and are rounded to the
nearest thousandth.

A frame is scored by its truth's `flash` if it has one, and otherwise by its `parts`. A part is *due*
if it's fair to expect your software to find it. That means that it's seen, it isn't at the border, and
`pixels` − `unlit` is at least half of `pixels` + `covered`.

A detection and a seen part can pair if their boxes' shared area over their union's is at least 0.5.
`--overlap N` changes that to a number from 0.001 to 1, with three places at most. Those pairs are put
in order: due parts first, then greater overlap, lower part number and earlier line. Each is kept if
its members are both still free, which gives these results.

| `result` | Is for |
|-|-|
| `found` | A due part that's paired |
| `excused` | Any other part that's paired |
| `missed` | A due part that isn't paired |
| `false` | A detection that isn't paired |

The score has a line for each result, and then a summary. The frames come in order, and each has its
parts by number, and then its false detections by line.
```json
{"frame":1,"result":"found","part":9,"line":1,"offset":[0.300,-0.400],"turn":1.000}
{"frame":1,"result":"false","part":null,"line":2,"offset":null,"turn":null}
{"frames":2,"found":1,"missed":0,"excused":0,"false":1,"recall":1.000,"precision":0.500,"distance":{"mean":0.500,"worst":0.500},"turn":{"mean":1.000,"worst":1.000}}
```
Only a found part has an `offset`, the detection's position minus the truth's, and a `turn`, the least
angle between theirs, allowing for symmetry. In the last line, `recall` is found over found plus
missed, `precision` is found over found plus false, and `distance` is of the offsets' lengths. Each
is null with nothing to divide by. Lengths and turns, and then means and ratios, are rounded to
thousandths, halves up.

Any score exits 0. A malformed line, an inside-out box or a frame with no truth exits 1, and names the
first such line. Bad arguments, an unreadable file or folder, no truth files, or one that's damaged
exit 2. So does a truth that lacks `symmetry`, `covered`, `unlit` or `at_border`: render its scene
again. None of those prints any score. If the score can't all be printed, the exit code is 3.

## Limits
### In the score
- **A part can be due though no software could find it.** That's so in a picture that's all black or
  all white, since only a row in which even a shade of 255 would be black counts as unlit. It's also so
  for a part that's mostly out of view, if another part hides where it crosses the border.
- **A frame that isn't quite strobed is scored by the map.** That happens if a flash misses some rows,
  if a row gets only a part of it, or if it's one of several alike. The picture may then show a part far
  from where it's scored.
- **Strobed frames from before truths had a `flash` are scored by the map too.** They still resume, but
  they stay as they are, so render such a scene afresh into an empty folder.
- **`score` doesn't notice two scenes' truths in one folder.** If you copy frames between folders, it
  scores them all with no warning.

### In the folder
- **`--resume` doesn't check a finished frame's picture or map.** It goes by the `scene` in the frame's
  truth. So it keeps a picture that's damaged or is another scene's, and a truth whose numbers were
  edited. To have a frame rendered again, remove its files.
- **SCENE and DETECTIONS can't be links inside FOLDER that lead out of it.** The command exits 2 with
  "access is denied". Name the file that the link leads to instead.

### In the scene's numbers
- **A whole number can't have a point, an exponent or quotes.** So `"shade": 200.0` is refused, and so
  is a `width` of `320.0`. A position of `2.0`, `2e0` or `"2"` is accepted.
- **Other numbers may have three decimal places, or six for a lamp's level.** If one with more has an
  exponent, as a position of `1e-05` does, it's refused as "out of range". Round what a script works out
  before you save it.
- **Lengths and levels go up to a million, rates to a billion, and times to 10^11,** which is about 28
  hours. That keeps the arithmetic exact. Lengths and rates may be negative, and an angle is from -360
  to 360.

### In the picture
- **Only an edge that's shared from corner to corner is sure to leave no seam.** If one part's corner
  lies partway along another's edge, and they're turned by other than a right angle, a crack under
  0.002 pixel wide can open, with a few darker pixels and labels of 0. Giving both outlines the same
  origin and the same corners closes it.
- **A very thin part can come out too dark or too bright.** No light is lost or counted twice, except
  that an edge may pass a sample up to a nanosecond early or late, and a turned edge may be 0.005 pixel
  out of place. A hair 0.01 pixel wide, at 6,250,000 pixels a second, is over a sample for 1.6 ns. That
  counts as 1 ns or 2, so it gives 63 or 125 for 100, and a faster one can jump over a sample. Turned by
  45°, even a slow one gives 150 for 141. Such a part isn't refused.

### In time and memory
These times are on four cores. A 1920×1080 frame of 200 sliding gears takes 0.08 s, and one of ten gears
400 pixels across at 3,000 rpm takes 0.3 s, with an exposure of 1 ms. The time grows with the blurred
area, with how many parts overlap, and with how far a part turns during an exposure.

- **Listed pulses are far slower than `every_us`, which has no end.** An LED that pulses at 25 kHz can
  take ten times as long if its pulses are listed, since each one that reaches a row costs time. But
  listing them is the only way to turn it down or off during the film.
- **The dark is only skipped under a lamp of flashes alone.** A hundred frames of a blade at 3,000 rpm,
  with one 20 µs flash in each 20 ms exposure, take 0.5 s. With any steady light or flicker beside that
  flash, they take over a second each. A gap between two firings is only skipped if one of the row's
  parts spins through 32 steps in it.
- **What's out of view costs little, unless it spins fast.** Sixty frames of a punched strip 63,000
  pixels long take 1.3 s, and ten of a table that turns 4,800 discs past the camera take 0.3 s. But a
  part that spins a quarter turn or more during a frame is taken to pass through every angle.
- **A pile of parts takes memory.** Counting `covered` takes four bytes for each covered part in each
  row of a frame.
- **Resuming reads every truth before it renders.** A million finished frames of two parts take 10 s and
  260 MB.
- **A score holds every frame's seen parts and detections in memory.** A million frames with two of each
  take 8 s and 400 MB. One frame of 65,535 of each takes 0.3 s if they're spread out, 8 s with
  `--overlap 0.001`, and 90 s if every box overlaps every other.

## What's proved
`stet prove` checks these rules for every input, and `stet test --scripts` runs the tests. The proofs
are about runs that finish. The solver for sliding edges is proved not to overflow. Elsewhere,
overflows and indexes that the compiler can't rule out are checked at run time.

### The picture, the map and the truth
These hold for every scene, of a frame as it is in memory, just before it's encoded and saved.
`src/ideal.stet` defines the right answer, one sample and one nanosecond at a time.

- Each pixel's label is the topmost part at its center, in the middle of its row's exposure.
- Each pixel's gray is the lamp's level times the shade on top, averaged over its samples and every
  nanosecond of its row's exposure, and then rounded to the nearest level up to 255.
- A flash adds its level in just the nanoseconds that it's on. So a row that it misses gets none of
  its light, and a row that it overlaps gets just the overlap.
- Each row opens one delay after the row above, for the whole exposure time. With no delay, the
  picture is one exposure of all the rows at once.
- A part's position and angle are where it began, plus its rates in every nanosecond since. The map
  puts its origin at that position, and so does the picture while the part isn't spinning.
- The truth lists every part in order, with that position and angle at `time_us`, to the nearest
  thousandth. It gives the time at which each row was labeled, and describes its own frame's map.
- A part has a `seen` exactly when the map has pixels of it, and `pixels` is how many.
- `covered` is how many pixels have the part at their center under a higher one. `unlit` is how many
  of its pixels are in rows where the lamp's light, times 255, rounds to 0. `at_border` is whether the
  map has its number in the first or last row or column. `symmetry` is the scene's.
- The truth has a `flash` exactly when the frame is strobed, and its `time_us` is the firing's middle.
  All that's said above of the truth's parts holds of the flash's, at that time and with every row
  labeled at that time.

Those rules leave out three things:

- **A part's shape, and that it's drawn at its true angle, are only tested,** even at an angle of 0.
  The proofs take its corners as the code works them out. It's proved only that a further quarter
  turn adds no rounding, and that cropping the part to the view changes no sample.
- **The flicker's level at each time is only tested.**
- **It isn't proved that a thin part keeps all its light.** The proofs hold each part still for a
  nanosecond at a time. A part that passes a sample in a few nanoseconds can come out much too dark or
  too bright.

### Your files
- The program changes no files except by making the folder, locking it, syncing it and saving new
  files.
- It saves only in the folder that it has locked and then found empty, or checked for `--resume`,
  even if another folder takes its name.
- Scoring only reads files, and takes a shared lock on the folder before it lists it.

### Resuming
- Nothing is saved until every frame in the folder has passed a check. Either it's finished and its
  truth has the scene's fingerprint, or each of its files matches a fresh rendering, though an
  earlier version's truth may lack `flash` and `scene`. The first way doesn't look at the picture or
  the map, so a damaged one is kept.
- After that it renders only the scene's unfinished frames, in order, and if it succeeds, all of them.
- `rendered` counts those frames, and with `kept` it adds up to the scene's `frames`. They're printed
  only after a resumed run has succeeded.

The steps under those rules are only tested: finding the folder's frames, telling which are finished,
working out the fingerprint, reading and comparing files, and saving a rendered frame's missing files.

### The score
These hold for any frame's seen parts and detections, of the score before it's printed.

- Parts and detections are paired just as described above. Each pair overlaps enough, nothing is in
  two pairs, and any other pair that overlaps enough has lost a member to one that comes before it.
- Every detection is counted exactly once, as found, excused or false, and every due part exactly
  once, as found or missed. Each line's result, part and detection go by the pairing, and each line
  adds one to its result's total.

Taking a strobed frame's parts from its `flash`, deciding which parts are due, and sorting the
detections into their frames, are only tested.

## What's only tested
These hold on the cases that the tests try, many of which are generated.

- A corner is within 0.004 pixel of its true place, and a spinning part keeps its size. A hair
  that spins leaves each sample the light that geometry gives it, and one that slides does so to within
  a nanosecond for each edge, and 0.005 pixel more if it's turned.
- Parts that share an edge from corner to corner leave no seam, even if they spin, differ in size or
  are a quarter turn apart.
- The flicker follows its wave, each frame starts on time, and a `seen`'s `box` and `center` are those of
  its pixels.
- The scene is read, and the files are written, as described. On small generated scenes, the saved
  pictures and maps equal those of a slow camera that looks at every sample in every nanosecond, and
  turns parts in the same steps. A saved truth has every field for every part, and its `seen` is null
  exactly when the saved map has none of that part's pixels.
- Generated scenes with real cameras' sizes, times and lamps, up to 27 hours in, agree on chosen rows
  and pixels with a camera that turns parts smoothly and has no steps. It lets an edge be off by
  about 0.005 pixel.
- A separate camera in Python reads the built program's files for one scene. It agrees on every
  label, and on every pixel to within one gray level and a quarter.
- The lock is held to the end, so two runs into one folder don't mix their frames. If the disk fails,
  a frame that has its truth is complete.
- A resumed run's frames are byte for byte those of one that never stopped: after kills at each file
  operation, power cuts, a full or failing disk, any missing files, or a rise in `frames`.
- Every number in the scene but `frames` changes its fingerprint, and another scene's files are refused.
- On small generated scenes, strobed or nearly so, software that finds just what the slow camera
  pictures gets a perfect score. An earlier version's truths resume, and are scored by the map.
- A row that's counted as unlit is black in the picture.
- Truth files and detections are read and rounded as described, and the score is printed in order.
- The score's offsets, turns, lengths, means and ratios are right on chosen cases. Turns and lengths
  agree with floats on generated inputs.
- A score that starts while a run is writing waits for all of its frames.
- Flashes, parts and changes of motion that miss a frame cost nothing for each of its rows. Nor do the
  far corners of a long part, or the discs that a turning table keeps out of view. A fast part under a few
  brief flashes takes about as long as exposing just those flashes.

## How it works
Time is counted in nanoseconds. For each line of samples, the program solves in integers the nanosecond
at which each edge passes each sample, puts those in order, and adds up the lamp's light between them.
So a sliding part's blur is exact to the nanosecond.

A spinning part turns in steps, in each of which every corner follows a chord of its circle. It never
jumps, so it can't skip a sample or rest on one, and parts on one pivot take the same steps. Three things
are approximate: a turned corner is rounded to 0.001 pixel, a flicker has 1,024 steps to a period, and a
chord is up to 0.004 pixel inside its circle.

Each part is cropped once for each frame, so the rows only look at the holes and corners that come near
the view. A row also skips the dark before its first firing and after its last.

| To change | Look in src/ at |
|-|-|
| The commands, and all use of files | `main`, and its parts in commands/ |
| What a scene may say | `scene`, `sensor`, `part` and `lamp` |
| The lamp's light | The parts of `lamp`, in lamp/ |
| Where a part is | `motion`, `turn`, `sines`, `moves` and `body` |
| Where a part may be, to skip what's out of view | `travel` first, and then `bounds`, `arcs` and `cropping` |
| When an edge passes a sample | `crossing`, `swing` and `sweep` |
| A row of the picture or the map | `camera`, and its parts in camera/ |
| A frame's files | `frame`, `png`, `truth`, `versions` and `inventory` |
| The score | `sheet`, `detection`, `target`, `pairing`, `verdict` and `summary` |

The longer proofs are in src/proofs/. The tests in src/commands/ run the real commands on a simulated
machine, and the scripts in test/ run the built program. NOTES.md has the rules that must always hold.
