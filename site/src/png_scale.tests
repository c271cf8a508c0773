import codec
import ./png_reader

// The parts of a PNG of one pixel, at 96 to the inch.
const header = "89504e470d0a1a0a0000000d49484452000000010000000108060000001f15c489"
const screen_scale = "000000097048597300000ec400000ec401952b0e1b"
const pixels = "0000000d49444154789c63606462fe0f0001140106d6b9a6450000000049454e44ae426082"

test "a PNG gets just the new scale, whether or not the browser gave it one" {
  png = codec.from_hex("{header}{each("", screen_scale)}{pixels}") else panic("it's hex")
  scaled = with_scale(png, 4)
  expect png_reader.millimeters(scaled) == (0.25, 0.25)
  expect png_reader.decode(scaled).bytes == [1, 2, 3, 255]
  expect codec.hex(scaled).starts_with(header) and codec.hex(scaled).ends_with(pixels)
}
