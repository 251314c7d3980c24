// Writes gray PNG files straight from runs, without visiting each pixel. The data is one DEFLATE
// block with the fixed codes (RFC 1951), in which a run is its first pixel and then copies of it.
import crc
import cursor/low_bits
import ./runs { Runs }

pub table Depth | bytes: Int {
  eight_bit     | 1
  sixteen_bit   | 2
}

pub type Encoder { width: Size, depth: Depth, height: Size, bits: low_bits.Writer, checksum: Adler }

pub fn Encoder.new(width: Size, depth: Depth) -> Encoder {
  var bits = low_bits.Writer.append_to([0x78, 0x01])  // zlib's header
  bits.put(0b011, 3)                                  // The last block, with the fixed codes.
  Encoder { width, depth, height: 0, bits, checksum: Adler {} }
}

pub fn Encoder.add_row(edit self, row: Runs) {
  require row.width() == @width

  @add_run([0], 1)  // The row isn't filtered.
  for run in row.list {
    match @depth {
      :eight_bit => @add_run([u8(run.value)], run.size())
      :sixteen_bit => @add_run(run.value.be_bytes(), run.size())
    }
  }

  @height += 1
}

const min_copy = 3
const max_copy = 258
const end_of_block = 256

fn Encoder.add_run(edit self, pixel: [u8], count: Size) {
  @checksum.add_run(pixel, count)
  for byte in pixel { @put(symbols[byte]) }

  var left = (count - 1) * pixel.size
  while left >= min_copy {
    length = min(left, max_copy)
    @put(lengths[length - min_copy])
    @put(reversed(pixel.size - 1, 5))  // The distance is one pixel.
    left -= length
  }

  for index in 0..left { @put(symbols[pixel[index % pixel.size]]) }
}

fn Encoder.put(edit self, code: Code) { @bits.put(code.bits, code.size) }

pub fn Encoder.finish(take self) -> List<u8> {
  var bits = take @bits
  bits.put(symbols[end_of_block].bits, symbols[end_of_block].size)
  var stream = bits.finish()
  stream.put_be32(u32(@checksum.high << 16 | @checksum.low))

  var header = List<u8>()
  header.put_be32(u32(@width))
  header.put_be32(u32(@height))
  header.extend([u8(8 * @depth.bytes), 0, 0, 0, 0])  // It's gray, and not interlaced.

  var file: List<u8> = [0x89, 'P', 'N', 'G', '\r', '\n', 0x1a, '\n']
  put_chunk(edit file, "IHDR", header)
  put_chunk(edit file, "IDAT", stream)
  put_chunk(edit file, "IEND", [])
  file
}

fn put_chunk(edit file: List<u8>, kind: [u8], body: [u8]) {
  file.put_be32(u32(body.size))
  file.extend(kind)
  file.extend(body)
  file.put_be32(crc.crc32(crc.crc32(0, kind), body))
}

// Bits in the order that they're written, from the lowest.
data Code { bits: Int, size: Int }

// DEFLATE writes a Huffman code from its highest bit.
fn reversed(code: Int, size: Int) -> Code {
  var bits = 0
  for bit in 0..size { bits = bits << 1 | (code >> bit) & 1 }
  Code { bits, size }
}

fn symbol_code(symbol: Int) -> Code {
  match symbol {
    0..=143 => reversed(0b0011_0000 + symbol, 8)
    144..=255 => reversed(0b1_1001_0000 + symbol - 144, 9)
    256..=279 => reversed(symbol - 256, 7)
    else => reversed(0b1100_0000 + symbol - 280, 8)
  }
}

// A copy's length is a symbol for its range, followed by its place in that range.
fn length_code(length: Int) -> Code {
  if length == max_copy { return symbol_code(285) }
  above = length - min_copy
  extra = max(u64(above).bit_width() - 3, 0)
  range = symbol_code(257 + 4 * extra + (above >> extra))
  Code { bits: range.bits | (above % (1 << extra)) << range.size, size: range.size + extra }
}

const symbols: List<Code> = List.filled_by(end_of_block + 1, symbol => symbol_code(symbol))

const lengths: List<Code> =
  List.filled_by(max_copy - min_copy + 1, above => length_code(min_copy + above))

// Adler-32: `low` adds up the bytes, and `high` adds up `low` after each of them.
type Adler { low: Int = 1, high: Int = 0 }

const adler_modulus = 65_521

fn Adler.add_run(edit self, pixel: [u8], count: Size) {
  var sum = 0, sum_of_sums = 0
  for byte in pixel {
    sum += byte
    sum_of_sums += sum
  }

  // Each of a pixel's bytes also counts all that came before that pixel.
  before = count * @low + sum * (count * (count - 1) / 2)
  @high = (@high + pixel.size * before + count * sum_of_sums) % adler_modulus
  @low = (@low + count * sum) % adler_modulus
}
