// The picture as the carver plans it, with one tone for each pixel.
import ./inks { ink_count }

// Tone 0 is bare paper, and tones 1 to 5 are the inks from lightest to darkest.
pub type Tone = u8 where it <= ink_count
pub const tone_count = ink_count + 1

// The tones go row by row, the same way round as the finished print.
pub data Plan { width: Size, height: Size, tones: List<Tone> } where tones.size == width * height

// A smaller plan for a thumbnail, with one pixel for each square of `step` by `step`.
pub fn Plan.shrunk(self, step: Size) -> Plan {
  require step >= 1

  (width, height) = (@width / step, @height / step)
  tones = List.filled_by(width * height, at => @tones[(at / width * @width + at % width) * step])
  Plan { width, height, tones }
}
