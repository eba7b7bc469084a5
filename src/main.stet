// TOKENS=NAME:TOKEN,... safe-to-delete --listen HOST:PORT [--data DIR] [--piece-size BYTES]
//
// Keeps a family's videos on several drives, with parity, and tells each phone which originals it
// can erase. README.md describes the protocol.
import cli
import net
import system
import tasks
import server/config
import server/listener
import server/saved_state
import ./catalog { database }
import ./checks
import ./inbox
import ./keeper
import ./labels
import ./leftovers
import ./moving
import ./piece_files
import ./placing
import ./record_files
import ./recording
import ./recovery
import ./removals
import ./shape { PieceSize, max_piece_size }
import ./talk
import ./tidying

// There's no way round the functions whose claims protect the videos.
claim never uses files except [
  files.read,
  saved_state.Database.open_in,
  saved_state.Database.attend,
  saved_state.Store,
  labels.prepare,
  piece_files.write,
  record_files.write_record,
  removals.run,
  inbox.receive,
  inbox.discard,
  inbox.sweep,
]

claim never uses removals.remove except [tidying.remove_leftovers, tidying.remove_file]
claim never uses piece_files.write except [placing.write_layout]
claim never uses recording.publish except [placing.adopt]
claim never uses tidying.remove_leftovers except [placing.adopt, checks.check_video]

claim never uses tidying.remove_file except [
  tidying.remove_leftovers,
  tidying.remove_moved,
  leftovers.remove_spare,
]

claim never uses tidying.remove_moved except [moving.Move.carry]
claim never uses leftovers.remove_spare except [leftovers.clear]
claim never uses catalog.Catalog.put_video except [placing.adopt]
claim never uses catalog.Catalog.record_check except [checks.check_video]
claim never uses catalog.Catalog.record_piece except [inbox.receive_alone]

claim never uses catalog.Catalog.restart_upload except [
  inbox.receive_alone,
  placing.store_upload,
  leftovers.take_stock,
]

claim never uses inbox.discard except [placing.store_upload]

// Nor is there a way round the test for the admin.
claim never uses talk.manage except [talk.respond]
claim never uses catalog.Catalog.drop_upload except [talk.manage]
claim never uses moving.Move.begin except [talk.manage]
claim never uses moving.Move.take_video except [talk.manage]
claim never uses recovery.recover except [talk.manage]
claim never uses catalog.Catalog.recover_drives except [recovery.recover]
claim never uses catalog.Catalog.recover_videos except [recovery.recover]
claim never uses catalog.Catalog.add_drive except [talk.manage]
claim never uses catalog.Catalog.set_drive_status except [talk.manage, checks.probe_drive]

data Options is cli.Cli {
  listen: net.Address,  // where phones connect
  data: cli.File?,  // the folder for the catalog and the drives (data by default)
  piece_size: PieceSize = max_piece_size,  // in bytes, for new uploads
}

fn main() {
  system.private_file_modes()  // so that this machine's other users can't watch the videos
  options = cli.read<Options>("safe-to-delete")
  home: Path = options.data?.path() else "data"
  tokens = config.tokens_from_env("TOKENS")
  settings = talk.Settings { home, piece_size: options.piece_size, tokens }
  with saved_state.Store = database.open_in("{home}/catalog") {
    database.upkeep().run(() => serve(options.listen, settings))
  }
}

fn serve(address: net.Address, settings: talk.Settings) {
  has_listened = listener.serve(
    address.host,
    address.port,
    talk.options,
    port => Console.line("listening on {address.line_with_port(port)}"),
    connection => talk.handle_connection(edit connection, settings),
    talk.send_goodbye,
    background: () => keeper.run(settings.home),
  )
  if not has_listened { tasks.quit(1) }
}
