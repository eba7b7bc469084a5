// Takes the server through drawn mishaps, in any order, and looks for harm after each one.
import io
import server/scenarios { main_host, power_loss, read_file_bytes, remove_file, start, wait }
import ./judge { never_overfilled, outlasts_any_drive }
import ./samples { Pick, footage }
import ./scene {
  Backup, ask, back_up, begin, download, drive_name, drive_rows, files_on, files_under, id_of,
  is_safe, lose_disk, move, piece_count, put, put_back, records_on, recover, remove_folder, rot,
  stage, with_drives,
}

with scenarios

// Small rooms run out, and large ones have space for a second layout.
type Room = tight(SmallRoom) | ample(LargeRoom)
type SmallRoom = Int where 1 <= it <= 40
type LargeRoom = Int where 41 <= it <= 400

fn Room.bytes(self) -> Int {
  match self {
    :tight(bytes) => bytes
    :ample(bytes) => bytes
  }
}

table Clip | size: Int {
  short    | 2
  exact    | 8
  long     | 18
  film     | 103  // 26 pieces
}

fn Clip.bytes(self) -> Text { footage(@size, seed: @size) }

type Step =
  | send(Clip)
  | send_part(Clip, pieces: Pick)
  | add_drive(Room)
  | fail_drive(Pick)
  | revive(Pick)
  | move(from: Pick, to: Pick)
  | retire(Pick, Room)   // moves it to a new drive
  | remove_folder(Pick)  // A later `revive` brings the drive back empty.
  | unplug(Pick)         // moves its folder away, or back again
  | spoil(Pick, Clip, file: Pick, byte: Pick, is_removed: Bool)
  | spoil_record(Pick, file: Pick)
  | cut_power
  | rest

// What the family knows, from what it has done and been told.
type Family {
  drives: List<Text>,
  failed: Set<Text> = Set(),
  confirmed: Map<Clip, Int> = Map(),  // the pieces of each upload
  stored: Set<Clip> = Set(),
  safe: Set<Clip> = Set(),  // at the last look
}

fn Family.drive(self, pick: Pick) -> Text { @drives[pick % @drives.size] }

fn Family.add_drive(edit self, capacity: Int) {
  name = drive_name(@drives.size)
  expect ask("admin", "ADD {name} {capacity}") == "OK"
  @drives.push(name)
}

fn Family.revive(edit self, drive: Str) {
  expect ask("admin", "REVIVE {drive}") == "OK"
  @failed.swap_remove(drive)
}

fn Family.move(self, from: Str, to: Str) {
  may_be_regrouped = Clip.all.filter(clip => not files_on(to, clip.bytes()).is_empty())
  whole = @stored.keys().filter(clip => download("bo", clip.bytes()) == clip.bytes())
  reply = move(from, to)
  expect reply.last() != "ERR down"
  for clip in whole { expect download("bo", clip.bytes()) == clip.bytes() }
  for clip in Clip.all {
    video = clip.bytes()
    if reply.has("MOVED {id_of(video)}") {
      expect files_on(from, video) == []
      expect not files_on(to, video).is_empty() or may_be_regrouped.has(clip)
    }

    // Moved or left, a video stays safe.
    if @safe.has(clip) { expect is_safe("ann", video) }
  }
}

fn Family.send(edit self, clip: Clip, most: Int) {
  video = clip.bytes()
  was_lost = stage(video) == "lost"
  reply = begin("ann", video)
  if reply == "ERR full" and (was_lost or not @confirmed.has(clip)) { return }

  // The upload goes on from the last piece that was confirmed.
  next = reply.words().get(1)?.to_int() else panic("the upload was refused: {reply}")
  if not @stored.has(clip) { expect next == (@confirmed.get(clip) else 0) }

  end = min(next + most, piece_count(video))
  for index in next..end { expect put("ann", video, index).starts_with("OK ") }
  @confirmed[clip] = end
}

fn Family.take_step(edit self, step: Step) {
  match step {
    :send(clip) => {
      @send(clip, 999)
      wait(1s)
    }
    :send_part(clip, pieces) => @send(clip, pieces)
    :add_drive(room) => @add_drive(room.bytes())
    :fail_drive(pick) => {
      expect ask("admin", "FAIL {@drive(pick)}") == "OK"
      @failed.add(@drive(pick))
    }
    :revive(pick) => @revive(@drive(pick))
    :move(from, to) => @move(@drive(from), @drive(to))
    :retire(pick, room) => {
      from = @drive(pick)
      @add_drive(room.bytes())
      @move(from, @drives[@drives.size - 1])
    }
    :remove_folder(pick) => remove_folder(@drive(pick))
    :unplug(pick) => main_host().run_function(() => {
      move_folder(@drive(pick)) catch e { panic("{e}") }
    })
    :spoil(pick, clip, file, byte, is_removed) => {
      paths = files_on(@drive(pick), clip.bytes()).filter(path => not path.contains("/."))
      if paths.is_empty() { return }
      path = paths[file % paths.size]
      if is_removed { remove_file(path) } else { rot(path, byte) }
    }
    :spoil_record(pick, file) => {
      paths = records_on(@drive(pick)).filter(path => not path.contains("/."))
      if not paths.is_empty() { rot(paths[file % paths.size]) }
    }
    :cut_power => {
      power_loss()
      start([])
    }
    :rest => wait(6s)
  }
}

fn move_folder(drive: Str) {
  (place, shelf): (Path, Path) = ("data/drives/{drive}", "data/{drive}.unplugged")
  if io.exists(place) {
    io.remove_tree(shelf)
    io.rename(place, shelf)
  } else if io.exists(shelf) {
    io.rename(shelf, place)
  }
}

fn Family.look_for_harm(edit self) {
  for clip in Clip.all {
    if not @confirmed.has(clip) { continue }
    video = clip.bytes()

    // No step harms more than one drive, so what was safe before it can still be downloaded.
    got = download("bo", video)
    expect got == video or (got.starts_with("ERR ") and not @safe.has(clip))

    @safe.swap_remove(clip)
    if is_safe("ann", video) {
      expect outlasts_any_drive(@drives.filter(drive => not @failed.has(drive)), video)
      expect download("bo", video) == video
      @safe.add(clip)
    }

    // A video that has been stored is never dropped.
    is_stored = ask("bo", "GET {id_of(video)} 999") == "ERR missing"
    expect stage(video) != "missing" and (is_stored or not @stored.has(clip))
    if is_stored { @stored.add(clip) }
  }
}

// With every drive back and room to spare, each video gets to be safe, and the drives hold just
// what the server says.
fn Family.recover(edit self) {
  for drive in copy @drives { @revive(drive) }
  for _ in 0..2 { @add_drive(999) }
  wait(30s)
  for clip in @confirmed.keys() { @send(clip, 999) }
  wait(30s)
  @look_for_harm()
  expect @safe.size == @confirmed.size

  for row in ask("ann", "DRIVES").lines().filter(line => line != "OK") {
    [_, name, status, capacity, used] = row.words().list() else panic("that's no drive: {row}")
    pieces = files_under("data/drives/{name}")
      .filter(path => not path.ends_with("label.txt") and not path.contains("/records/"))
    on_disk = pieces.sum(path => read_file_bytes(path)?.size else 0)
    expect status == "working" and used == "{on_disk}" and on_disk <= (capacity.to_int() else 0)
  }
}

fn go_through(rooms: [Int], steps: [Step]) {
  added = steps.filter_map(step => if step is :add_drive(room) | :retire(_, room) {
    room.bytes()
  } else {
    none
  })

  with_drives(rooms, () => never_overfilled(rooms + added, () => {
    var family = Family { drives: List.filled_by(rooms.size, at => drive_name(at)) }
    for step in steps {
      family.take_step(step)
      family.look_for_harm()
    }

    family.recover()
  }))
}

test "what's called safe outlasts any drive, and no download is wrong" (
  rooms: [SmallRoom; 4],
  steps: [Step; 6],
) {
  set_time_limit(120s)
  go_through(rooms.map(room => Int(room)), steps)
}

// Here every step has a long video to harm.
test "a long video comes through any mishaps" (rooms: [LargeRoom; 3], steps: [Step; 8]) {
  set_time_limit(120s)
  go_through([200] + rooms.map(room => Int(room)), [Step.send(:film), :rest] + steps)
}

test "what's called safe outlasts the server's disk and any drive, with an old catalog or none" (
  earlier: [Step; 2],
  later: [Step; 4],
  has_backup: Bool,
  gone: Pick,
) {
  set_time_limit(120s)
  with_drives([60, 50, 40, 12], () => {
    var family = Family { drives: ["a", "b", "c", "d"] }
    for step in [Step.send(:long)] + earlier[..] {
      family.take_step(step)
      family.look_for_harm()
    }

    backup = if has_backup { back_up() } else { Backup() }
    for step in later[..] + [Step.rest] {
      family.take_step(step)
      family.look_for_harm()
    }

    lose_disk(() => {
      remove_folder(family.drive(gone))
      put_back(backup)
    })

    // README.md says what to do about an old catalog's failed drives and open uploads.
    for row in drive_rows() {
      if row.contains(" failed ") { family.revive(row.cut(' ').0) }
    }

    _ = recover()
    for clip in family.safe { _ = ask("admin", "DROP {id_of(clip.bytes())}") }
    _ = recover()
    for clip in family.safe { expect download("bo", clip.bytes()) == clip.bytes() }
  })
}
