// Reads a request's line.
import ./names { Capacity, DriveName }

pub type Request =
  | manage(DriveCommand)  // Only the admin may send these.
  | list_drives

pub type DriveCommand = add(DriveName, Capacity)

// Returns the token in a connection's first line.
pub fn parse_hello(line: [u8]) -> Str? { (try line.utf8()).strip_prefix("HELLO ") }

pub fn parse(line: [u8]) -> Request? {
  match (try line.utf8()).words().list() {
    ["ADD", name, capacity] => {
      :manage(:add(try DriveName.of(name), try Capacity.of(try capacity.parse_digits(10))))
    }
    ["DRIVES"] => :list_drives
    else => none
  }
}
