// The names and sizes that clients send, each with its limits.

// A drive's name is also its folder's. It's lower case, so that two drives can't end up in one
// folder on a disk that ignores case.
pub type DriveName = Text
  where 1 <= it.size <= 32 and it.bytes.all(byte => byte is 'a'..='z' | '0'..='9' | '-')

pub type Capacity = Int where 1 <= it <= 1 << 50
