// Handles one connection. A reply is any number of rows, and then a line that starts with OK or
// ERR.
import net
import tasks
import server/auth_throttle
import server/config
import server/listener { Connection }
import ./advice { Safe }
import ./catalog { Summary, database }
import ./inbox
import ./labels
import ./moving { Move }
import ./names { VideoId }
import ./piece_files
import ./protocol { AdminCommand, Request }
import ./reading
import ./recording
import ./recovery
import ./refusal { Refusal }
import ./shape { PieceSize, max_piece_size }
import ./tidying

const max_line_size = 1024
const admin = "admin"  // the name in TOKENS that may send an `AdminCommand`

pub const options: listener.Options = listener.Options {
  shutdown_timeout: 4s,
  request_read_timeout: 10m,
  files_per_connection: 2,
  memory_per_connection: 4 * max_piece_size,
  limits: tasks.Limits { cpu: :per_slice(10s), memory: 32 * max_piece_size },
}

// `piece_size` is for new uploads. A video keeps the one that it began with.
pub data Settings { home: Path, piece_size: PieceSize, tokens: config.Tokens }

pub fn handle_connection(edit connection: Connection, settings: Settings) {
  // No request but MOVE writes pieces, removes them or makes a new layout.
  claim never uses piece_files.write except [Move.take_video]
  claim never uses tidying.remove_leftovers except [Move.begin, Move.take_video]
  claim never uses tidying.remove_file except [Move.begin, Move.take_video]
  claim never uses catalog.Catalog.put_video except [Move.take_video]
  claim never uses recording.mend_video except [Move.begin, Move.take_video]

  phone = sign_in(edit connection, settings.tokens) else return
  loop {
    connection.mark_idle()  // A shutdown doesn't wait for a connection that is between requests.
    line = connection.read_line(max_line_size)

    // After a bad line there's no telling where the next request starts.
    request = protocol.parse(line) else return connection.send("ERR bad\n")
    respond(edit connection, settings, phone, request) catch e {
      match e {
        listener.EndReason(reason) => fail reason
        Refusal(reason) => connection.send("ERR {reason.name}\n")
        else => {
          Log.line("a request failed: {e}")
          connection.send("ERR down\n")
        }
      }
    }
  }
}

// Answers the first line, and returns the name of the phone if its token is right.
fn sign_in(edit connection: Connection, tokens: config.Tokens) -> Text? {
  connection.mark_idle()
  line = connection.read_line(max_line_size)
  token = protocol.parse_hello(line) else {
    connection.send("ERR bad\n")
    return none
  }

  match auth_throttle.verify_token_text(connection.socket, token, tokens) {
    :valid(phone) => {
      connection.send("OK {phone}\n")
      return phone
    }
    :invalid => connection.send("ERR token\n")
    :try_later => connection.send("ERR busy\n")
  }

  none
}

fn respond(edit connection: Connection, settings: Settings, phone: Str, request: Request) {
  claim before manage(_, _, _) { phone == admin }

  home = settings.home
  match request {
    :begin(id, size, title) => {
      progress = catalog.change(
        (state, now) => state.offer(phone, id, title, size, settings.piece_size, now),
        is_intake: true,
      )
      connection.send(
        "OK {progress.next} {progress.shape.piece_count()} {progress.shape.piece_size}\n"
      )
    }
    :put(id, index, size) => {
      piece = connection.read_exact(size)
      connection.send("OK {inbox.receive(home, id, index, piece)}\n")
    }
    :get(id, index) => send_piece(edit connection, home, id, index)
    :space(wanted) => advise(edit connection, home, phone, wanted)
    :erased(id) => {
      catalog.change((state, _) => state.forget_original(phone, id))
      connection.send("OK\n")
    }
    :status(id) => {
      summary = database.state().summary(id) else fail Refusal.missing
      connection.send("OK {describe(summary)}\n")
    }
    :list_videos => {
      for id in database.state().all_ids() {
        summary = database.state().summary(id) else continue  // It was dropped during a send.
        connection.send("VIDEO {id} {describe(summary)}\n")
      }

      connection.send("OK\n")
    }
    :manage(command) => {
      if phone != admin { fail Refusal.denied }
      manage(edit connection, home, command)
    }
    :list_drives => {
      for (name, drive) in database.state().drives.all().to_list() {
        connection.send("DRIVE {name} {drive.status.name} {drive.capacity} {drive.used}\n")
      }

      connection.send("OK\n")
    }
  }
}

fn send_piece(edit connection: Connection, home: Path, id: VideoId, index: Size) {
  // What's sent is the piece that was checked.
  claim before Connection.send(_, bytes) {
    last reading.download(home, id, index) returned piece
      and bytes == if Connection.send called { piece } else { "OK {piece.size}\n" }
  }

  piece = reading.download(home, id, index)
  connection.send("OK {piece.size}\n")
  connection.send(piece)
}

// Names videos that are safe to delete, until they add up to the bytes that the phone wants.
fn advise(edit connection: Connection, home: Path, phone: Str, wanted: Size) {
  // A row is sent for the video that has just been confirmed, before the next is read.
  claim before send_safe(_, safe) {
    last advice.confirm(_, candidate) returned some(_) and candidate == safe.original
  }

  var freed = 0
  for candidate in advice.candidates(phone) {
    if freed >= wanted { break }
    safe = advice.confirm(home, candidate) else continue
    send_safe(edit connection, safe)
    freed += candidate.size
  }

  connection.send("OK {freed}\n")
}

fn send_safe(edit connection: Connection, safe: Safe) {
  claim before Connection.send(_, row) { row.starts_with("SAFE {safe.original.id} ") }
  claim if succeeds {
    Connection.send called and after Connection.send(_, _) returned _ { Connection.flush called }
  }

  connection.send("SAFE {safe.original.id} {safe.original.size} {safe.original.title}\n")
  connection.flush()  // The advice would go stale while the next video was being read.
}

fn describe(summary: Summary) -> Text {
  stage = match summary.stage {
    :uploading => "uploading"
    :waiting => "waiting"
    :stored(health) => health.name
  }

  "{stage} {summary.shape.size} {summary.shape.piece_count()} {summary.title}"
}

fn manage(edit connection: Connection, home: Path, command: AdminCommand) {
  match command {
    :add(name, capacity) => {
      database.state().check_new_drive(name)
      labels.prepare(home, name)
      catalog.change((state, _) => state.add_drive(name, capacity))
      recording.mend_drive(home, name)  // The keeper may be busy for minutes.
    }
    :mark_failed(name) => catalog.change((state, _) => state.set_drive_status(name, :failed))
    :revive(name) => {
      _ = database.state().drive(name)
      labels.prepare(home, name)
      catalog.change((state, _) => state.set_drive_status(name, :working))
    }
    :move(from, to) => return move_videos(edit connection, Move { home, from, to })
    :drop(id) => inbox.drop(id)
    :recover => return connection.send(describe_recovery(recovery.recover(home)))
  }

  connection.send("OK\n")
}

fn move_videos(edit connection: Connection, move: Move) {
  var count = 0
  for id in move.begin() {
    connection.flush()  // A video can take minutes.
    match move.take_video(id) {
      :moved => {
        connection.send("MOVED {id}\n")
        count += 1
      }
      :copied => {
        connection.send("COPIED {id}\n")
        count += 1
      }
      :left(why) => connection.send("LEFT {id} {why.name}\n")
      :elsewhere => {}
    }
  }

  moving.finish()
  connection.send("OK {count}\n")
}

fn describe_recovery(report: recovery.Report) -> Text {
  rows = report.keys().sorted().map(id => match report[id] {
    :found => "FOUND {id}\n"
    :uploading => "LEFT {id} uploading\n"
    :unknown => "LEFT {id} unknown\n"
  })

  "{rows.join("")}OK {report.count((_, outcome) => outcome is :found)}\n"
}

pub fn send_goodbye(socket: net.Conn, reason: listener.EndReason) {
  match reason {
    :full => _ = Net.write(socket, "ERR busy\n")
    :too_long => _ = Net.write(socket, "ERR bad\n")
    :draining | :idle | :stopped(_) | :closed | :aborted => {}
  }
}
