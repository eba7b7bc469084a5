// Reading from a disk that may be failing.
import io
import tasks

// Returns none unless the file can be read and has exactly this size. It fails only for a reason
// that says nothing about the file, so that a shutdown isn't taken for damage.
pub fn read_exactly(path: Path, size: Size) -> List<u8>? {
  // A read doesn't let other tasks run, and callers go through whole videos.
  if not tasks.yield_now() { fail io.error(path, :canceled) }

  bytes = io.read(path, max_bytes: size) catch e {
    if e.reason is :canceled | :too_many { fail e }
    return none
  }

  if bytes.size == size { bytes } else { none }
}
