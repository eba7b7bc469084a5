// Removes files from the drives. A removal that hangs can't be called off, and may take effect at
// any later time. So a task of its own waits for each one to end, however long that takes, and
// until then nothing may count on the file.
import cores
import io
import tasks
import ./files

shared port Removals = Register { ask, next, finish, is_pending, take_failure }

default Removals = Register {}

const changed = tasks.Notify.new()

type Register {
  queue: Deque<Path> = Deque(),
  pending: Set<Text> = Set(),  // from when each is asked for until the drive has answered
  failures: Map<Text, io.Error> = Map(),
}

// Returns false if the file is being removed already.
fn Register.ask(edit self, path: Path) -> Bool {
  if not @pending.add(path.display()) { return false }
  @failures.swap_remove(path.display())
  @queue.push_back(path)
  changed.wake_all()
  true
}

fn Register.next(edit self) -> Path? { @queue.pop_front() }

fn Register.finish(edit self, path: Path, failure: io.Error?) {
  @pending.swap_remove(path.display())
  if failure is some(error) { @failures[path.display()] = error }
  changed.wake_all()
}

fn Register.is_pending(self, path: Path) -> Bool { @pending.has(path.display()) }

fn Register.take_failure(edit self, path: Path) -> io.Error? {
  @failures.swap_remove(path.display())
}

// Whether a file may yet vanish, even if it's written again first.
pub fn is_pending(path: Path) -> Bool { Removals.is_pending(path) }

// Removes a file or an empty folder. It fails with `:busy` if the drive hangs, and at once if an
// earlier removal of that file is still hanging.
pub fn remove(path: Path) {
  if tasks.is_canceled() { fail io.error(path, :canceled) }
  if not Removals.ask(path) { fail io.error(path, :busy) }
  if not changed.wait_until(files.hang_limit, () => not is_pending(path)) {
    fail files.give_up_on(path)
  }

  if Removals.take_failure(path) is some(error) { fail error }
}

// Makes the removals that are asked for, until the server stops.
pub fn run() {
  tasks.workers(() => changed.wait_for_item(() => Removals.next()), path => carry_out(path))
}

fn carry_out(path: Path) {
  claim never uses files except [io.remove]
  claim before io.remove(removed, _) { removed == path }

  cores.without_blocking(() => io.remove(path)) catch e {
    // A call that was interrupted or timed out may still be under way, so its file stays pending.
    if e is io.Error(error) and error.reason is not :busy { Removals.finish(path, error) }
    return
  }

  Removals.finish(path, none)
}
