// It gives every field, and none has its default.
const full = `{"sensor":{"width":6,"height":3,"exposure_us":1000.000,"row_delay_us":10.000,`
  + `"start_us":5.000,"frames":1,"frame_period_us":2000.000,"samples":2},`
  + `"lamp":{"steady":0.500000,"flicker":{"level":0.250000,"period_us":100.000,"peak_us":7.000},`
  + `"flashes":[{"level":2.000000,"start_us":30.000,"duration_us":4.000,"every_us":50.000}]},`
  + `"background":9,"parts":[{"number":3,"shade":200,`
  + `"outline":[[0.000,0.000],[4.000,0.000],[0.000,4.000]],`
  + `"holes":[[[1.000,1.000],[2.000,1.000],[1.000,2.000]]],"position":[1.000,2.000],`
  + `"angle":30.000,"velocity":[100.000,5.000],"spin":60.000,`
  + `"changes":[{"time_us":800.000,"velocity":[1.000,2.000],"spin":3.000}],"symmetry":2}]}`

fn fingerprint_of(text: Str) -> Text { json.decode_strict<Scene>(text).fingerprint() }

// If this changes, runs that were begun before can't be resumed. It's what sha256sum gives.
expect fingerprint_of(full) == "ee0d4630c16e48ffde6161ab997915b87db062086694e1041b9e43e81b810b11"

test "every number in a scene but `frames` changes its fingerprint" {
  var count = 0
  for at in 0..full.size - 1 {
    if not full[at].is_digit() or full[at + 1] is not (',' | ']' | '}') { continue }
    changed = "{full[..at]}{if full[at] == '1' or full[at] == '0' { 2 } else { 1 }}{full[at + 1..]}"
    expect (fingerprint_of(changed) == fingerprint_of(full)) == full[..at].ends_with(`"frames":`)
    count += 1
  }

  expect count == 42
}

test "how a scene is spelled doesn't change its fingerprint" {
  plain = `{"sensor":{"width":6,"height":3,"exposure_us":1000,"row_delay_us":0},"parts":[]}`
  respelled = `{"parts": [], "background": 0, "lamp": {"steady": 1.0, "flicker": null},`
    + `"sensor": {"height": 3, "width": 6, "exposure_us": 1000.0, "row_delay_us": 0, "samples": 4}}`
  expect fingerprint_of(respelled) == fingerprint_of(plain)
}
