// Copes with a disk that may be failing. It puts a time limit on reads, writes and listings, and
// gives a read more than one try.
import cores
import io
import tasks

const retries = 4
pub const hang_limit = 30s  // An old drive can take 20 s to spin up.

// Makes calls on the files at `path`, on a disk that may stop answering. Other tasks run meanwhile.
// It fails with `:busy` if the disk hangs, though the call that hung may still take effect.
pub fn unless_hung<R: Owned>(path: Path, calls: concurrent fn() -> R fails io.Error) -> R {
  tasks.limit_waits(hang_limit, () => cores.without_blocking(calls)) catch cores.Interrupted(_) {
    fail give_up_on(path)
  }
}

// The error for a wait that ended before the disk answered.
pub fn give_up_on(path: Path) -> io.Error {
  if tasks.is_canceled() { return io.error(path, :canceled) }
  Log.line("gave up waiting for {path}")
  io.error(path, :busy)
}

// Like `read_at_most`, but the file has to have exactly this size.
pub fn read_exactly(path: Path, size: Size, patience: Duration) -> List<u8>? {
  claim before io.read(from, max_bytes) { from == path and max_bytes >= size }
  claim if succeeds {
    io.read called and match result {
      some(bytes) => bytes.size == size and last io.read returned bytes
      none => every io.read(_, _) returned found { found.size != size }
    }
  }

  bytes = try read_at_most(path, size, patience)
  if bytes.size == size { bytes } else { none }
}

// Returns none if the file can't be read, or is larger than this. An error that may pass gets more
// tries, spread over `patience`. It fails only for a reason that says nothing about the file, so
// that a shutdown isn't taken for damage.
pub fn read_at_most(path: Path, size: Size, patience: Duration) -> List<u8>? {
  // A read doesn't let other tasks run, and callers go through whole videos.
  if not tasks.yield_now() { fail io.error(path, :canceled) }

  for retry in 0..=retries {
    if retry > 0 and tasks.sleep(patience / retries) is not :woke { fail io.error(path, :canceled) }
    return io.read(path, max_bytes: size) catch e {
      match e.reason {
        :canceled | :too_many => fail e
        :missing | :not_folder | :too_large => return none
        else => continue
      }
    }
  }

  none
}
