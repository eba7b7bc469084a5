// Reads a request's line.
import ./names { Capacity, DriveName, Title, VideoId, max_title_size }
import ./shape { PieceSize }

pub type Request =
  | begin(VideoId, size: Size, Title)
  | put(VideoId, index: Size, PieceSize)  // The piece's bytes follow the line.
  | get(VideoId, index: Size)
  | space(wanted: Size)
  | erased(VideoId)
  | status(VideoId)
  | list_videos
  | list_drives
  | manage(AdminCommand)  // Only the admin may send these.

pub type AdminCommand =
  | add(DriveName, Capacity)
  | mark_failed(DriveName)
  | revive(DriveName)
  | move(from: DriveName, to: DriveName)
  | drop(VideoId)
  | recover

// Returns the token in a connection's first line.
pub fn parse_hello(line: [u8]) -> Str? { (try line.utf8()).strip_prefix("HELLO ") }

pub fn parse(line: [u8]) -> Request? {
  text = try line.utf8()
  match text.split(' ').list() {
    ["BEGIN", id, size, _, ..] => {
      title = try text.strip_prefix("BEGIN {id} {size} ")  // It may have spaces.
      :begin(try VideoId.of(id), try positive(size), try parse_title(title))
    }
    ["PUT", id, index, size] => {
      :put(try VideoId.of(id), try number(index), try PieceSize.of(try number(size)))
    }
    ["GET", id, index] => :get(try VideoId.of(id), try number(index))
    ["SPACE", wanted] => :space(try number(wanted))
    ["ERASED", id] => :erased(try VideoId.of(id))
    ["STATUS", id] => :status(try VideoId.of(id))
    ["LIST"] => :list_videos
    ["DRIVES"] => :list_drives
    ["ADD", name, capacity] => {
      :manage(:add(try DriveName.of(name), try Capacity.of(try number(capacity))))
    }
    ["FAIL", name] => :manage(:mark_failed(try DriveName.of(name)))
    ["REVIVE", name] => :manage(:revive(try DriveName.of(name)))
    ["MOVE", from, to] => :manage(:move(try DriveName.of(from), try DriveName.of(to)))
    ["DROP", id] => :manage(:drop(try VideoId.of(id)))
    ["RECOVER"] => :manage(:recover)
    else => none
  }
}

// The limit on a title's size is on what was sent.
fn parse_title(sent: Str) -> Title? {
  if sent.size > max_title_size { return none }

  var title = ""
  for char in sent.chars {
    if not sets_direction(char) { title.push_char(char) }
  }

  Title.of(title)
}

// Phones put these invisible marks in names that run from right to left.
fn sets_direction(char: Char) -> Bool {
  Int(char) is 0x061C | 0x200E | 0x200F | 0x202A..=0x202E | 0x2066..=0x2069
}

fn number(word: Str) -> Size? { Size.of(try word.parse_digits(10)) }

fn positive(word: Str) -> Size? {
  value = try number(word)
  if value > 0 { value } else { none }
}
