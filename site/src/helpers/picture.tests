// Reads a saved PNG, so that tests can look at its pixels. It knows only the kind that a canvas
// makes, which has four bytes to a pixel.
import test_tabs { TestColor }
import cursor/low_bits { Reader }

// Each row keeps the byte at its start that named its filter.
pub type Picture { pub readonly width: Int, pub readonly height: Int, rows: List<u8> }

pub fn Picture.new(png: [u8]) -> Picture {
  expect png[1..4] == "PNG".bytes and png[24..29] == [8, 6, 0, 0, 0]
  var packed = List<u8>(), at = 8
  while at < png.size {
    size = number_at(png, at)
    if png[at + 4..at + 8] == "IDAT".bytes { packed.extend(png[at + 8..at + 8 + size]) }
    at += size + 12
  }

  (width, height) = (number_at(png, 16), number_at(png, 20))
  var rows = inflate(packed[2..])
  expect rows.size == (1 + 4 * width) * height
  unfilter(edit rows, 1 + 4 * width)
  Picture { width, height, rows }
}

pub fn Picture.color_at(self, x: Int, y: Int) -> TestColor {
  require 0 <= x < @width and 0 <= y < @height

  at = y * (1 + 4 * @width) + 1 + 4 * x
  TestColor { r: @rows[at], g: @rows[at + 1], b: @rows[at + 2], a: @rows[at + 3] }
}

fn number_at(png: [u8], at: Int) -> Int { png.be32(at) else panic("the picture is cut short") }

// Each byte was saved as its difference from a guess, which is made from its neighbors.
fn unfilter(edit rows: [u8], stride: Int) {
  for start in 0..rows.size by stride {
    for at in start + 1..start + stride {
      left: Int = if at > start + 4 { rows[at - 4] } else { 0 }
      above: Int = if start > 0 { rows[at - stride] } else { 0 }
      corner: Int = if start > 0 and at > start + 4 { rows[at - stride - 4] } else { 0 }
      guess = match rows[start] {
        0 => 0
        1 => left
        2 => above
        3 => (left + above) / 2
        else => paeth(left, above, corner)
      }

      rows[at] = u8.wrap(guess + rows[at])
    }
  }
}

fn paeth(left: Int, above: Int, corner: Int) -> Int {
  aim = left + above - corner
  nearer = if (aim - left).abs() <= (aim - above).abs() { left } else { above }
  if (aim - nearer).abs() <= (aim - corner).abs() { nearer } else { corner }
}

// The rest follows RFC 1951. A Huffman code has, for each length of word, its symbols in order.
type Code = List<List<Int>>

fn code_of(lengths: [Int]) -> Code {
  var code = List.filled(15, List<Int>())
  for symbol, length in lengths {
    if length > 0 { code[length - 1].push(symbol) }
  }

  code
}

fn read_symbol(edit bits: Reader, code: Code) -> Int {
  var rank = 0
  for symbols in code {
    rank = 2 * rank + bits.unsigned(1)
    if rank < symbols.size { return symbols[rank] }
    rank -= symbols.size
  }

  panic("no symbol has these bits")
}

fn inflate(packed: [u8]) -> List<u8> {
  var bits = low_bits.reader(packed), bytes = List<u8>()
  loop {
    is_last = bits.unsigned(1) == 1
    match bits.unsigned(2) {
      0 => {
        _ = bits.align()
        size = bits.unsigned(32) & 0xffff
        for _ in 0..size { bytes.push(u8(bits.unsigned(8))) }
      }
      1 => read_block(edit bits, fixed_codes(), edit bytes)
      else => {
        codes = read_codes(edit bits)
        read_block(edit bits, codes, edit bytes)
      }
    }

    if is_last { return bytes }
  }
}

data Codes { literals: Code, distances: Code }

fn fixed_codes() -> Codes {
  lengths = List.filled(144, 8) + List.filled(112, 9) + List.filled(24, 7) + List.filled(8, 8)
  Codes { literals: code_of(lengths), distances: code_of(List.filled(30, 5)) }
}

const order_of_lengths = [16, 17, 18, 0, 8, 7, 9, 6, 10, 5, 11, 4, 12, 3, 13, 2, 14, 1, 15]

fn read_codes(edit bits: Reader) -> Codes {
  literal_count = 257 + bits.unsigned(5)
  distance_count = 1 + bits.unsigned(5)
  var header = [0; 19], lengths = List<Int>()
  for symbol in order_of_lengths[..4 + bits.unsigned(4)] { header[symbol] = bits.unsigned(3) }
  code = code_of(header)
  while lengths.size < literal_count + distance_count {
    symbol = read_symbol(edit bits, code)
    (count, length) = match symbol {
      16 => (3 + bits.unsigned(2), lengths[lengths.size - 1])
      17 => (3 + bits.unsigned(3), 0)
      18 => (11 + bits.unsigned(7), 0)
      else => (1, symbol)
    }

    lengths.grow_by(count, length)
  }

  Codes {
    literals: code_of(lengths[..literal_count]),
    distances: code_of(lengths[literal_count..]),
  }
}

fn read_block(edit bits: Reader, codes: Codes, edit bytes: List<u8>) {
  loop {
    symbol = read_symbol(edit bits, codes.literals)
    if symbol == 256 { return }
    if symbol < 256 {
      bytes.push(u8(symbol))
      continue
    }

    length = if symbol == 285 { 258 } else { 3 + read_amount(edit bits, symbol - 257, 4) }
    step = read_symbol(edit bits, codes.distances)
    distance = 1 + read_amount(edit bits, step, 2)
    for _ in 0..length { bytes.push(bytes[bytes.size - distance]) }
  }
}

// The steps of a length or a distance come in groups, and each group takes one more extra bit.
fn read_amount(edit bits: Reader, step: Int, group: Int) -> Int {
  if step < group { return step }
  extra = step / group - 1
  ((group + step % group) << extra) + bits.unsigned(extra)
}
