// Reads the PNGs that a browser makes from a canvas, so that tests can see every pixel of one. It
// follows RFC 1951 and RFC 2083, and doesn't look at zlib's checksum.
import crc
import ./pictures { Image }

type Bits { bytes: List<u8>, at: Int }

fn Bits.number(edit self, count: Int) -> Int {
  var number = 0
  for place in 0..count {
    number += ((Int(@bytes[@at / 8]) >> (@at % 8)) & 1) << place
    @at += 1
  }

  number
}

// A Huffman code. It lists the symbols whose codes have each length, from one bit up.
type Code = List<List<Int>>

fn code_for(lengths: [Int]) -> Code {
  symbols = List.filled_by(lengths.size, symbol => Int(symbol))
  List.filled_by(15, index => symbols.filter(symbol => lengths[symbol] == index + 1))
}

fn Bits.symbol(edit self, code: Code) -> Int {
  var rank = 0
  for symbols in code {
    rank = 2 * rank + @number(1)
    if rank < symbols.size { return symbols[rank] }
    rank -= symbols.size
  }

  panic("these bits aren't in the code")
}

fn fixed_codes() -> (Code, Code) {
  lengths = [8].repeat(144) + [9].repeat(112) + [7].repeat(24) + [8].repeat(8)
  (code_for(lengths), code_for([5; 30]))
}

fn Bits.listed_codes(edit self) -> (Code, Code) {
  (literal_count, distance_count) = (@number(5) + 257, @number(5) + 1)
  order = [16, 17, 18, 0, 8, 7, 9, 6, 10, 5, 11, 4, 12, 3, 13, 2, 14, 1, 15]
  var header = [0; 19], lengths = List<Int>()
  for index in 0..@number(4) + 4 { header[order[index]] = @number(3) }

  header_code = code_for(header)
  while lengths.size < literal_count + distance_count {
    match @symbol(header_code) {
      16 => lengths.grow_by(3 + @number(2), lengths[lengths.size - 1])
      17 => lengths.grow_by(3 + @number(3), 0)
      18 => lengths.grow_by(11 + @number(7), 0)
      length => lengths.push(length)
    }
  }

  (code_for(lengths[..literal_count]), code_for(lengths[literal_count..]))
}

// Lengths and distances come in groups of symbols, and each group takes a bit more than the last.
fn Bits.amount(edit self, symbol: Int, group: Int) -> Int {
  extra = symbol / group - 1
  if extra <= 0 { symbol } else { ((group + symbol % group) << extra) + @number(extra) }
}

fn Bits.stored_block(edit self, edit out: List<u8>) {
  start = @at.ceil_div(8)
  end = start + 4 + @bytes.load_le16(start)
  out.extend(@bytes[start + 4..end])
  @at = 8 * end
}

fn Bits.coded_block(edit self, codes: (Code, Code), edit out: List<u8>) {
  (literals, distances) = codes
  loop {
    symbol = @symbol(literals)
    if symbol == 256 { return }
    if symbol < 256 {
      out.push(u8(symbol))
    } else {
      length = if symbol == 285 { 258 } else { 3 + @amount(symbol - 257, 4) }
      distance = 1 + @amount(@symbol(distances), 2)
      for _ in 0..length { out.push(out[out.size - distance]) }
    }
  }
}

fn inflated(zlib: [u8]) -> List<u8> {
  var bits = Bits { bytes: zlib, at: 16 }, out = List<u8>()
  loop {
    is_last = bits.number(1) == 1
    match bits.number(2) {
      0 => bits.stored_block(edit out)
      1 => bits.coded_block(fixed_codes(), edit out)
      else => bits.coded_block(bits.listed_codes(), edit out)
    }

    if is_last { return out }
  }
}

fn predicted(filter: u8, left: Int, above: Int, corner: Int) -> Int {
  match filter {
    0 => 0
    1 => left
    2 => above
    3 => (left + above) / 2
    else => [left, above, corner].min_by(near => (left + above - corner - near).abs())
      else panic("there are three")
  }
}

data Chunk { name: Text, body: List<u8> }

fn chunks(png: [u8]) -> List<Chunk> {
  var found = List<Chunk>(), at = 8
  while png.be32(at) is some(size) {
    end = at + 8 + size
    if png.be32(end) != crc.crc32(0, png[at + 4..end]) { panic("a chunk is damaged") }
    found.push(Chunk { name: png[at + 4..at + 8].utf8_lossy(), body: png[at + 8..end] })
    at = end + 4
  }

  found
}

// The size at which a picture program prints the file. It has to give one scale, in pixels to the
// meter, between its header and its pixels.
pub fn millimeters(png: [u8]) -> (F64, F64)? {
  all = chunks(png)
  [scale] = all.filter(chunk => chunk.name == "pHYs") else return none
  names = all.map(chunk => chunk.name)
  if names[0] != "IHDR" or (try names.find("IDAT")) < (try names.find("pHYs")) { return none }
  if scale.body[8..] != [1] { return none }

  sides = [0, 4].map(at => 1000.0 * F64(all[0].body.load_be32(at)) / F64(scale.body.load_be32(at)))
  (sides[0], sides[1])
}

pub fn decode(png: [u8]) -> Image {
  require png[1..].starts_with("PNG")

  // It has eight bits each of red, green, blue and opacity, and isn't interlaced.
  require png[24..29] == [8, 6, 0, 0, 0]

  zlib = chunks(png).filter(chunk => chunk.name == "IDAT").flat_map(chunk => chunk.body)
  (width, height) = (Size(png.load_be32(16)), Size(png.load_be32(20)))
  (rows, stride) = (inflated(zlib), 4 * width)
  var bytes = List<u8>()
  for y in 0..height {
    row = rows[y * (stride + 1)..]
    for x in 0..stride {
      left = if x >= 4 { bytes[bytes.size - 4] } else { 0 }
      above = if y > 0 { bytes[bytes.size - stride] } else { 0 }
      corner = if x >= 4 and y > 0 { bytes[bytes.size - stride - 4] } else { 0 }
      bytes.push(u8.wrap(predicted(row[0], left, above, corner) + row[x + 1]))
    }
  }

  Image { width, height, bytes }
}
