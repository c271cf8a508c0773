// Records in a PNG how large it's to be printed, which a canvas has no way to do (RFC 2083, 4.2.4).
import crc

const signature_size = 8

// A chunk is its body's size, its name, its body and a checksum.
const chunk_overhead = 12

const unit_is_meter: u8 = 1

// A file may have only one scale, so any that the browser wrote is left out.
pub fn with_scale(png: [u8], pixels_per_mm: u16) -> List<u8> {
  var scaled = png[..signature_size].list(), at = signature_size
  while png.be32(at) is some(body_size) {
    (chunk, name) = (png[at..at + chunk_overhead + body_size], png[at + 4..at + 8])
    if name != "pHYs".bytes { scaled.extend(chunk) }
    if name == "IHDR".bytes { scaled.extend(scale_chunk(1000 * u32(pixels_per_mm))) }
    at += chunk.size
  }

  scaled
}

fn scale_chunk(pixels_per_meter: u32) -> List<u8> {
  var chunk = List<u8>()
  chunk.put_be32(9)
  chunk.extend("pHYs")
  chunk.put_be32(pixels_per_meter)
  chunk.put_be32(pixels_per_meter)
  chunk.push(unit_is_meter)
  chunk.put_be32(crc.crc32(0, chunk[4..]))
  chunk
}
