#!/bin/sh
# Tests the output and exit codes of the built program, $PROGRAM. It runs in an empty folder.
set -eu

# Runs a command, saves what it prints in the files out and err, and checks its exit code.
expect_exit() {
  expected_code=$1
  shift
  code=0
  "$@" > out 2> err || code=$?
  if [ "$code" != "$expected_code" ]; then
    echo "$*: expected exit code $expected_code, but got $code: $(cat err)"
    exit 1
  fi
}

expect_text() {
  grep -qF -- "$2" "$1" || { echo "expected '$2' in $1, but got: $(cat "$1")"; exit 1; }
}

cat > scene.json <<'END'
{
  "sensor": {"width": 64, "height": 48, "exposure_us": 100, "row_delay_us": 20, "frames": 2},
  "parts": [{"number": 1, "shade": 200, "outline": [[0, 0], [20, 0], [0, 40]], "velocity": [9000, 0]}]
}
END
expect_exit 0 "$PROGRAM" scene.json frames
test -s frames/picture-000001.png
test -s frames/labels-000001.png
expect_text frames/truth-000001.json '"frame":1'

expect_exit 2 "$PROGRAM" scene.json frames
expect_text err "isn't empty"

# A run's folder is moved aside while it's busy, and another run takes the name.
sed 's/"frames": 2/"frames": 300/' scene.json > long.json
"$PROGRAM" long.json reused &
long_run=$!
until [ -e reused/truth-000002.json ]; do kill -0 $long_run; sleep 0.01; done
mv reused aside
expect_exit 0 "$PROGRAM" scene.json reused
expect_exit 0 wait $long_run
expect_exit 0 diff -r frames reused
test "$(ls aside | wc -l)" -eq 900

# A score that starts while a run is busy has all of its frames.
echo '{"frame": 299, "box": [0, 0, 1, 1]}' > found.jsonl
"$PROGRAM" long.json busy &
long_run=$!
until [ -e busy/truth-000002.json ]; do kill -0 $long_run; sleep 0.01; done
expect_exit 0 "$PROGRAM" score --overlap 0.3 busy found.jsonl
expect_text out '{"frames":300,'
expect_exit 0 wait $long_run

# A run is killed three times, and ends up with the frames of one that wasn't.
for frame in 000002 000050 000100; do
  "$PROGRAM" long.json killed --resume > out &
  long_run=$!
  until [ -e killed/picture-$frame.png ]; do kill -0 $long_run; sleep 0.01; done
  kill -9 $long_run || true  # On a busy machine, it may have finished.
  wait $long_run || true
done
kept=$(ls killed | grep -c truth)
expect_exit 0 "$PROGRAM" --resume long.json killed
expect_text out "{\"kept\":$kept,\"rendered\":$((300 - kept))}"
expect_exit 0 diff -r -x '.*.saving~' busy killed

# Counts that can't be printed are a failure.
expect_exit 3 sh -c '"$PROGRAM" long.json killed --resume > /dev/full'
expect_text err "the frames are complete"

expect_exit 2 "$PROGRAM" score nowhere found.jsonl
test ! -e nowhere

expect_exit 2 "$PROGRAM" missing.json more
expect_text err 'no such file or folder'

echo '{}' > empty.json
expect_exit 1 "$PROGRAM" empty.json more
test ! -e more

expect_exit 0 "$PROGRAM" --help
expect_text out usage
