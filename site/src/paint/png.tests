// Reads a PNG as a browser writes one, so that tests can look at a saved picture.
import cursor/low_bits { Reader }

// Each pixel has four bytes: red, green, blue and opacity.
pub type Picture { pub readonly width: Int, pub readonly height: Int, bytes: List<u8> }

pub fn Picture.red_at(self, x: Int, y: Int) -> Int { @bytes[4 * (y * @width + x)] }

pub fn decode(png: [u8]) -> Picture {
  // It has eight bits a color, with opacity, and isn't interlaced.
  expect png[24..29] == [8, 6, 0, 0, 0]
  (width, height) = (number_at(png, 16), number_at(png, 20))

  var packed = List<u8>(), at = 8
  while at < png.size {
    size = number_at(png, at)
    if png[at + 4..].starts_with("IDAT") { packed.extend(png[at + 8..at + 8 + size]) }
    at += size + 12
  }

  rows = inflate(packed[2..])
  expect rows.size == height * (1 + 4 * width)
  Picture { width, height, bytes: unfilter(rows, 4 * width) }
}

fn number_at(png: [u8], at: Int) -> Int { png.be32(at) else panic("the PNG is cut short") }

// A row's first byte says how its others were guessed, and those hold what each guess missed by.
fn unfilter(rows: [u8], stride: Int) -> List<u8> {
  var bytes = List<u8>()
  for row in rows.chunks(1 + stride) {
    for x, miss in row[1..] {
      at = bytes.size
      left: Int = if x >= 4 { bytes[at - 4] } else { 0 }
      above: Int = if at >= stride { bytes[at - stride] } else { 0 }
      corner: Int = if x >= 4 and at >= stride { bytes[at - stride - 4] } else { 0 }
      guess = match row[0] {
        0 => 0
        1 => left
        2 => above
        3 => (left + above) / 2
        else => nearer(nearer(left, above, left + above - corner), corner, left + above - corner)
      }

      bytes.push(u8.wrap(guess + miss))
    }
  }

  bytes
}

fn nearer(one: Int, other: Int, target: Int) -> Int {
  if (one - target).abs() <= (other - target).abs() { one } else { other }
}

// The rest undoes DEFLATE, as RFC 1951 describes it.
fn inflate(packed: [u8]) -> List<u8> {
  var bits = low_bits.reader(packed), bytes = List<u8>()
  loop {
    is_last = bits.unsigned(1) == 1
    match bits.unsigned(2) {
      0 => {
        _ = bits.align()
        size = bits.unsigned(32) & 0xffff
        for _ in 0..size { bytes.push(u8(bits.unsigned(8))) }
      }
      1 => read_block(edit bits, fixed_codes(), edit bytes)
      else => {
        codes = read_codes(edit bits)
        read_block(edit bits, codes, edit bytes)
      }
    }

    if is_last { return bytes }
  }
}

// A Huffman code, which lists the values whose words have 1 bit, then 2 bits, and so on.
type Code { values_by_length: List<List<Int>> }
type Codes { literals: Code, distances: Code }

fn Code.new(lengths: [Int]) -> Code {
  var values_by_length = List.filled(15, List<Int>())
  for value, length in lengths {
    if length > 0 { values_by_length[length - 1].push(value) }
  }

  Code { values_by_length }
}

fn Code.read_value(self, edit bits: Reader) -> Int {
  var rank = 0
  for values in @values_by_length {
    rank = 2 * rank + bits.unsigned(1)
    if rank < values.size { return values[rank] }
    rank -= values.size
  }

  panic("the PNG has a word that isn't in its code")
}

fn fixed_codes() -> Codes {
  lengths = List.filled(144, 8) + List.filled(112, 9) + List.filled(24, 7) + List.filled(8, 8)
  Codes { literals: Code(lengths), distances: Code(List.filled(30, 5)) }
}

const length_order = [16, 17, 18, 0, 8, 7, 9, 6, 10, 5, 11, 4, 12, 3, 13, 2, 14, 1, 15]

fn read_codes(edit bits: Reader) -> Codes {
  literal_count = 257 + bits.unsigned(5)
  distance_count = 1 + bits.unsigned(5)
  length_count = 4 + bits.unsigned(4)
  var lengths_of_lengths = List.filled(19, 0)
  for i in 0..length_count { lengths_of_lengths[length_order[i]] = bits.unsigned(3) }
  length_code = Code(lengths_of_lengths)

  var lengths = List<Int>()
  while lengths.size < literal_count + distance_count {
    (length, repeats) = match length_code.read_value(edit bits) {
      16 => (lengths[lengths.size - 1], 3 + bits.unsigned(2))
      17 => (0, 3 + bits.unsigned(3))
      18 => (0, 11 + bits.unsigned(7))
      plain => (plain, 1)
    }

    lengths.grow_by(repeats, length)
  }

  Codes { literals: Code(lengths[..literal_count]), distances: Code(lengths[literal_count..]) }
}

fn read_block(edit bits: Reader, codes: Codes, edit bytes: List<u8>) {
  loop {
    value = codes.literals.read_value(edit bits)
    if value == 256 { return }
    if value < 256 {
      bytes.push(u8(value))
      continue
    }

    length = if value == 285 { 258 } else { 3 + read_extra(edit bits, value - 257, 4) }
    distance_value = codes.distances.read_value(edit bits)
    distance = 1 + read_extra(edit bits, distance_value, 2)
    for _ in 0..length { bytes.push(bytes[bytes.size - distance]) }
  }
}

// A large value stands for a range, and each group of values has ranges twice as wide as the last.
fn read_extra(edit bits: Reader, value: Int, group: Int) -> Int {
  if value < 2 * group { return value }
  extra_bits = value / group - 1
  ((group + value % group) << extra_bits) + bits.unsigned(extra_bits)
}
