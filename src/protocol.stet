// Reads a request's line.
import ./names { Capacity, DriveName }

pub type Request = add_drive(DriveName, Capacity) | list_drives

pub fn parse(line: [u8]) -> Request? {
  match (try line.utf8()).words().list() {
    ["ADD", name, capacity] => {
      :add_drive(try DriveName.of(name), try Capacity.of(try capacity.parse_digits(10)))
    }
    ["DRIVES"] => :list_drives
    else => none
  }
}
