// One line of what the vision software reported.
import decimal
import json
import ./boxes { Reading, Rect }
import ./thousandths { Thousandths }

pub data Detection {
  line: Int,
  frame: Int,
  box: Rect,
  position: [Reading; 2]? = none,
  angle: Reading? = none,
}

pub fn Detection.parse(text: [u8], line: Int) -> Detection {
  // Other fields are ignored, even if they're repeated or deeply nested.
  doc = json.parse_with(text, json.Options { allow_duplicates: true, keep_deeper_raw: true })
  for name in ["frame", "box", "position", "angle"] {
    if doc.root().entries().filter(field => field.name == name).size > 1 {
      fail doc.at(name).error("is given twice")
    }
  }

  frame = doc.at("frame").int()
  edges = readings(doc.at("box"), 4)
  if edges[0] > edges[2] or edges[1] > edges[3] { fail doc.at("box").error("is inside out") }
  point = if doc.at("position").has_value() { some(readings(doc.at("position"), 2)) } else { none }
  Detection {
    line,
    frame,
    box: Rect { left: edges[0], top: edges[1], right: edges[2], bottom: edges[3] },
    position: point.map(each => [each[0], each[1]]),
    angle: if doc.at("angle").has_value() { reading(doc.at("angle")) } else { none },
  }
}

fn readings(node: json.Node, count: Size) -> List<Reading> {
  numbers = node.list(f: reading)
  if numbers.size != count { fail node.error("must have {count} numbers") }
  numbers
}

fn reading(node: json.Node) -> Reading {
  :number(text) = node.value() else fail node.error("must be a number")
  nearest(decimal.split(text) else panic("a JSON number is a decimal"))
    else fail node.error("must be -10000000 to 10000000")
}

// Rounds to thousandths, with halves toward the greater. It goes by the digits, since a float would
// round twice. Returns none if the result is out of range.
fn nearest(number: decimal.Written) -> Reading? {
  (digits, exponent) = number.significant()

  // How many of the digits are whole thousandths. Ten million takes 11.
  whole = digits.size + exponent + 3
  if whole > 11 { return none }
  var units = 0
  for at in 0..whole { units = 10 * units + digit_at(digits, at) }

  next = digit_at(digits, whole)
  is_half = next == 5 and digits.size == whole + 1
  if next >= 5 and not (is_half and number.is_negative) { units += 1 }
  Reading.of(Thousandths.units(if number.is_negative { -units } else { units }))
}

// There are zeros beyond both ends.
fn digit_at(digits: Str, at: Int) -> Int { Int(digits.get(at) else '0') - '0' }
