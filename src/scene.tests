// Helpers for the tests that run the real main on a simulated network, disk and clock.
import codec
import file_details
import io
import sha256
import tasks
import server/scenarios {
  close, kill, main_host, read_file_bytes, remove_file, send_sigterm, start, wait, write_bytes,
  write_bytes_until, write_file,
}
import ./main

// Pieces are tiny here, so that a short text can stand for a long video.
pub const piece_size = 4

pub fn token(who: Str) -> Text { "the-secret-token-of-{who}" }

pub fn server_settings() -> List<Text> {
  tokens = ["admin", "ann", "bo"].map(who => "{who}:{token(who)}").join(",")
  ["--listen", "127.0.0.1:8090", "--piece-size", "4", "TOKENS={tokens}"]
}

pub fn with_server(scene: fn()) {
  scenarios.run(main.main, settings: server_settings().map(setting => setting[..]), scene)
}

// The scenes' drives are named a, b, c and so on.
pub fn drive_name(at: Int) -> Text { "{Char(u8('a' + at))}" }

// Starts a server with drives of these sizes.
pub fn with_drives(capacities: [Int], scene: fn()) {
  with_server(() => {
    for at, capacity in capacities {
      expect ask("admin", "ADD {drive_name(at)} {capacity}") == "OK"
    }

    scene()
  })
}

// Signs in on a new connection, sends a request, and returns what follows the greeting. Several
// connections of one phone need names of their own, such as "ann/1" and "ann/2".
pub fn exchange(connection: Str, request: [u8]) -> List<u8> {
  (who, _) = connection.cut('/')
  reply = write_bytes(connection, concat(["HELLO {token(who)}\n", request]), 10s).bytes()
  close(connection)
  copy (reply.strip_prefix("OK {who}\n") else reply[..])
}

// Sends a line, and returns the reply without its last newline.
pub fn ask(connection: Str, request: Str) -> Text {
  exchange(connection, "{request}\n").utf8_lossy().trim_end()
}

// Sends the admin's requests, and gives the keeper time to act on each.
pub fn manage(requests: [Str], pause: Duration = 2s) {
  for request in requests {
    expect ask("admin", request) == "OK"
    wait(pause)
  }
}

pub fn id_of(video: Str) -> Text { codec.hex(sha256.sha256(video)) }

pub fn begin(phone: Str, video: Str, title: Str = "clip.mov") -> Text {
  ask(phone, "BEGIN {id_of(video)} {video.size} {title}")
}

pub fn piece_of(video: Str, index: Int) -> Str {
  video[index * piece_size..min((index + 1) * piece_size, video.size)]
}

// Sends any bytes as a piece of the video.
pub fn put_as(phone: Str, video: Str, index: Int, piece: Str) -> Text {
  exchange(phone, "PUT {id_of(video)} {index} {piece.size}\n{piece}").utf8_lossy().trim_end()
}

pub fn put(phone: Str, video: Str, index: Int) -> Text {
  put_as(phone, video, index, piece_of(video, index))
}

pub fn piece_count(video: Str) -> Int { video.size.ceil_div(piece_size) }

// Sends whatever the server lacks of a video, and gives the keeper time to store it.
pub fn upload(phone: Str, video: Str, title: Str = "clip.mov") {
  next = begin(phone, video, title).words().get(1)?.to_int() else panic("the upload was refused")
  for index in next..piece_count(video) { expect put(phone, video, index) == "OK {index + 1}" }
  wait(1s)
}

// The path of one of a video's files on a drive.
pub fn on_drive(drive: Str, video: Str, file: Str) -> Text {
  "data/drives/{drive}/{id_of(video)}/{file}"
}

// Such as "uploading" or "protected".
pub fn stage(video: Str) -> Text {
  ask("ann", "STATUS {id_of(video)}").words().get(1) else panic("no reply")
}

// Returns the video's bytes as text, or the first refusal.
pub fn download(phone: Str, video: Str) -> Text {
  var text = ""
  for index in 0..piece_count(video) {
    reply = exchange(phone, "GET {id_of(video)} {index}\n").utf8_lossy()
    text.add(reply.strip_prefix("OK {piece_of(video, index).size}\n") else return reply.trim_end())
  }

  text
}

// The paths of the files under a folder, in order.
pub fn files_under(folder: Str) -> List<Text> {
  main_host()
    .edit_disk(disk => disk.files.keys().filter(path => path.starts_with("{folder}/")))
    .sorted()
}

// Every file that a video has on a drive.
pub fn files_on(drive: Str, video: Str) -> List<Text> {
  files_under("data/drives/{drive}/{id_of(video)}")
}

// Every file on a drive that's neither its label nor in a video's folder.
pub fn records_on(drive: Str) -> List<Text> { files_under("data/drives/{drive}/records") }

pub fn record_of(drive: Str, video: Str) -> Text { "data/drives/{drive}/records/{id_of(video)}" }

// Changes a bit of a file, behind the server's back. `at` counts bytes, and wraps around.
pub fn rot(path: Str, at: Int = 0) {
  var bytes = read_file_bytes(path) else panic("there's no {path}")
  bytes[at % bytes.size] ^= 1
  write_file(path, bytes)
}

// Puts an empty folder where a file should go.
pub fn block(path: Str) {
  write_file("{path}/x", "x")
  remove_file("{path}/x")
}

// Removes a drive's whole folder, behind the server's back.
pub fn remove_folder(drive: Str) { remove_tree("data/drives/{drive}") }

pub fn remove_tree(folder: Path) {
  main_host().run_function(() => io.remove_tree(folder) catch e { panic("{e}") })
}

// From now on, the drive answers every read, and refuses every write and removal.
pub fn make_read_only(drive: Str) { set_folder_modes(drive, 0o555) }

pub fn make_writable(drive: Str) { set_folder_modes(drive, 0o700) }

fn set_folder_modes(drive: Str, mode: u16) {
  top: Path = "data/drives/{drive}"
  main_host().run_function(() => {
    {
      for entry in io.list(top) {
        if entry.stat.kind is :folder { file_details.chmod("{top}/{entry.name}", mode) }
      }

      file_details.chmod(top, mode)
    } catch e {
      panic("{e}")
    }
  })
}

// The path and the bytes of each file.
pub type Backup = List<(Text, List<u8>)>

pub fn copy_of(folder: Str) -> Backup {
  files_under(folder).map(path => (copy path, read_file_bytes(path) else panic("it was listed")))
}

pub fn put_back(backup: Backup) {
  for (path, file) in backup { write_file(path, file) }
}

// Stops the server for long enough to copy its catalog.
pub fn back_up() -> Backup {
  send_sigterm()
  backup = copy_of("data/catalog")
  start([])
  backup
}

// Kills the server, and starts it with nothing but its drives, once `meanwhile` has run.
pub fn lose_disk(meanwhile: fn(), new_piece_size: Int = piece_size) {
  kill()
  remove_tree("data/catalog")
  remove_tree("data/inbox")
  meanwhile()
  start(["--listen", "127.0.0.1:8090", "--piece-size", "{new_piece_size}"])
}

// Runs the test once for each moment at which `crash` can cut `job` off, from its start to `until`.
// `step` has to be less than a save takes, or a moment could be missed. `is_over` has to hold at
// the last one, to show that the moments reach far enough.
pub fn cut_off_anywhere(
  job: concurrent fn(),
  step: Duration,
  until: Duration,
  is_over: concurrent fn() -> Bool,
  crash: concurrent fn(),
) {
  moment = step * each(0..=until.ms() / step.ms())
  _ = tasks.all(job, () => {
    _ = tasks.sleep(moment)
    if moment + step > until { expect is_over() }
    crash()
  })
}

// Returns the lines of the reply to RECOVER, once the keeper has had time to act.
pub fn recover() -> List<Text> {
  reply = ask("admin", "RECOVER")
  wait(3s)
  reply.lines().map(line => copy line)
}

pub fn found(video: Str) -> Text { "FOUND {id_of(video)}" }

// Returns the lines of the reply to MOVE, the moment that it's complete.
pub fn move(from: Str, to: Str, connection: Str = "admin/mover") -> List<Text> {
  request = "HELLO {token("admin")}\nMOVE {from} {to}\n"
  reply = write_bytes_until(connection, request, 5m, sent => is_answered(sent.bytes()))
  close(connection)
  reply.bytes().utf8_lossy().trim_prefix("OK admin\n").lines().map(line => copy line)
}

fn is_answered(sent: [u8]) -> Bool {
  sent.ends_with("\n") and (sent.contains("\nOK ") or sent.contains("ERR "))
}

pub fn moved(video: Str) -> Text { "MOVED {id_of(video)}" }

pub fn copied(video: Str) -> Text { "COPIED {id_of(video)}" }

pub fn left(video: Str, why: Str) -> Text { "LEFT {id_of(video)} {why}" }

// Each drive's row, without its first word.
pub fn drive_rows() -> List<Text> {
  ask("ann", "DRIVES").lines().filter_map(line => copy (try line.strip_prefix("DRIVE ")))
}

// Whether the phone is told that it can erase the video.
pub fn is_safe(phone: Str, video: Str) -> Bool {
  reply = ask(phone, "SPACE 1000000")
  expect reply.lines().last() is some(last) and last.starts_with("OK ")
  reply.contains("SAFE {id_of(video)} ")
}
