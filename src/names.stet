// The names and sizes that clients send, each with its limits.

// A drive's name is also its folder's. It's lower case, so that two drives can't end up in one
// folder on a disk that ignores case.
pub type DriveName = Text
  where 1 <= it.size <= 32 and it.bytes.all(byte => byte is 'a'..='z' | '0'..='9' | '-')

pub type Capacity = Int where 1 <= it <= 1 << 50

// The SHA-256 of the video's bytes, in lower-case hex.
pub type VideoId = Text where it.size == 64 and it.bytes.all(byte => byte is '0'..='9' | 'a'..='f')

pub const max_title_size = 255

// What a phone calls a video. It's shown to people, and never used in a path.
pub type Title = Text
  where 1 <= it.size <= max_title_size and not it.char_list().any(char => char.is_unsafe_to_print())
