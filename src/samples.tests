// Videos and drawn values that several tests use.
import random

pub fn counting_from(first: Int, size: Int = 40) -> Text {
  List.filled_by(size, at => u8(first + at)).utf8_lossy()
}

// Their ids are in this order.
pub const v = counting_from(0)
pub const x = "abc"
pub const w = counting_from(76)  // Scenes' videos are text, so no byte is over 127.

// A video of any size, made of random letters.
pub fn footage(size: Int, seed: Int = 0) -> Text {
  var rng = random.new(seed), text = ""
  for _ in 0..size { text.push_char(Char(u8('a' + rng.below(26)))) }
  text
}

pub type ClipSize = Int where 1 <= it <= 18
pub type Pick = Int where 0 <= it <= 59  // chooses one of however many there are
