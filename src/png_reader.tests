// Reads back the kind of PNG file that the program writes, a bit at a time, and checks its sums.
import crc

type Bits { bytes: [u8], at: Int }

fn Bits.number(edit self, size: Int) -> Int {
  var number = 0
  for bit in 0..size {
    number += (Int(@bytes[@at / 8] >> (@at % 8)) & 1) << bit
    @at += 1
  }

  number
}

fn Bits.code(edit self, size: Int) -> Int {
  var code = 0
  for _ in 0..size { code = 2 * code + @number(1) }
  code
}

fn Bits.symbol(edit self) -> Int {
  var code = @code(7)
  if code < 24 { return 256 + code }
  code = 2 * code + @number(1)
  if code < 192 { return code - 48 }
  if code < 200 { 280 + code - 192 } else { 144 + 2 * code + @number(1) - 400 }
}

const shortest = [
  3, 4, 5, 6, 7, 8, 9, 10, 11, 13, 15, 17, 19, 23, 27, 31, 35, 43, 51, 59, 67, 83, 99, 115, 131,
  163, 195, 227, 258,
]

const extra_bits = [
  0, 0, 0, 0, 0, 0, 0, 0, 1, 1, 1, 1, 2, 2, 2, 2, 3, 3, 3, 3, 4, 4, 4, 4, 5, 5, 5, 5, 0,
]

fn inflate(stream: [u8]) -> List<u8> {
  var bits = Bits { bytes: stream, at: 16 }, bytes = List<u8>()
  expect bits.number(3) == 0b011
  loop {
    symbol = bits.symbol()
    if symbol == 256 { break }
    if symbol < 256 {
      bytes.push(u8(symbol))
    } else {
      length = shortest[symbol - 257] + bits.number(extra_bits[symbol - 257])
      distance = bits.code(5) + 1
      for _ in 0..length { bytes.push(bytes[bytes.size - distance]) }
    }
  }

  var low = 1, high = 0
  for byte in bytes {
    low = (low + byte) % 65_521
    high = (high + low) % 65_521
  }

  expect stream[bits.at.ceil_div(8)..] == u32(high * 65_536 + low).be_bytes()
  bytes
}

pub fn pixels(file: [u8]) -> List<List<u16>> {
  var chunks = List<[u8]>(), at = 8
  while at < file.size {
    end = at + 8 + file.load_be32(at)
    expect file.load_be32(end) == crc.crc32(0, file[at + 4..end])
    chunks.push(file[at + 8..end])
    at = end + 4
  }

  (width, height, depth) =
    (Int(chunks[0].load_be32(0)), Int(chunks[0].load_be32(4)), chunks[0][8] / 8)
  bytes = inflate(chunks[1])
  stride = 1 + width * depth
  expect bytes.size == height * stride
  List.filled_by(height, y => {
    row = bytes[y * stride..(y + 1) * stride]
    expect row[0] == 0
    List.filled_by(width, x => if depth == 1 { u16(row[1 + x]) } else { row.load_be16(1 + 2 * x) })
  })
}
