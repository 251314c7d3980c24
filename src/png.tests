import ./png_reader

fn expect_round_trip(rows: [List<u16>], depth: Depth) {
  var encoder = Encoder(rows[0].size, depth)
  for row in rows {
    var runs = Runs()
    for x, value in row { runs.grow_to(x + 1, value) }
    encoder.add_row(runs)
  }

  expect png_reader.pixels(encoder.finish()) == rows
}

test "a run of any length reads back" {
  depth = each(Depth.all)
  value: u16 = if depth is :eight_bit { 0xfe } else { 0xfe03 }
  rows =
    List.filled_by(530, length => List.filled(length, value) + List.filled(530 - length, u16(7)))
  expect_round_trip(rows, depth)
  expect_round_trip([List.filled(16_384, value)], depth)
}

test "every value reads back" {
  expect_round_trip([List.filled_by(256, x => u16(x))], :eight_bit)
  expect_round_trip([List.filled_by(256, x => u16(x * 255 + 255))], :sixteen_bit)
}

test "any row reads back" (first: u16, rest: List<u16>) {
  expect_round_trip([[first] + rest], :sixteen_bit)
}
