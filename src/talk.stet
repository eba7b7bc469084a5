// Handles one connection. A reply is any number of rows, and then a line that starts with OK or
// ERR.
import net
import server/listener { Connection }
import ./catalog { database }
import ./drives
import ./protocol { Request }
import ./refusal { Refusal }

const max_line_size = 1024

pub const options: listener.Options = listener.Options { shutdown_timeout: 4s }

pub fn handle_connection(edit connection: Connection, home: Path) {
  loop {
    connection.mark_idle()  // A shutdown doesn't wait for a connection that is between requests.
    line = connection.read_line(max_line_size)

    // After a bad line there's no telling where the next request starts.
    request = protocol.parse(line) else return connection.send("ERR bad\n")
    respond(edit connection, home, request) catch e {
      match e {
        listener.EndReason(reason) => fail reason
        Refusal(reason) => connection.send("ERR {reason.name}\n")
        else => {
          Log.line("a request failed: {e}")
          connection.send("ERR down\n")
        }
      }
    }
  }
}

fn respond(edit connection: Connection, home: Path, request: Request) {
  match request {
    :add_drive(name, capacity) => {
      database.state().check_new_drive(name)
      drives.prepare(home, name)
      catalog.change(state => state.add_drive(name, capacity))
      connection.send("OK\n")
    }
    :list_drives => {
      for (name, drive) in database.state().drives.all().to_list() {
        connection.send("DRIVE {name} {drive.capacity} {drive.used}\n")
      }

      connection.send("OK\n")
    }
  }
}

pub fn send_goodbye(socket: net.Conn, reason: listener.EndReason) {
  match reason {
    :full => _ = Net.write(socket, "ERR busy\n")
    :too_long => _ = Net.write(socket, "ERR bad\n")
    :draining | :idle | :stopped(_) | :closed | :aborted => {}
  }
}
