// Receives uploads. Their pieces wait under inbox/, on the server's own disk, until all have come.
import codec
import io
import sha256 { Sha256 }
import unix { FileInfo }
import server/slots
import ./catalog { Upload, database }
import ./files
import ./names { VideoId }
import ./refusal { Refusal }
import ./video { Checksum }

const read_patience = 1m       // It's long, since giving up costs the phone its whole upload.
const catalog_room = 64 << 20  // the bytes that uploads leave free on the server's own disk

// What's in the inbox is no longer what the phone sent.
pub data Spoiled {}

fn path_of(home: Path, ticket: Int, index: Size) -> Path { "{home}/inbox/{ticket}/{index}" }

fn hashes_to(hash: Sha256, id: VideoId) -> Bool { codec.hex(hash.digest()) == id }

// Takes a video's next piece, and returns the number of the one to send after it. Sending a piece
// again does nothing, so a phone can repeat one whose reply it missed.
pub fn receive(home: Path, id: VideoId, index: Size, piece: [u8]) -> Size {
  // Two connections take turns, or one could overwrite a piece that the other had just counted.
  in_turn(id, () => receive_alone(home, id, index, piece))
}

// Ends an unfinished upload. It waits for a piece that's being saved, or the sweep could take that
// piece's folder, and its phone would be told that a disk had failed.
pub fn drop(id: VideoId) {
  in_turn(id, () => catalog.change((state, _) => state.drop_upload(id)))
}

fn in_turn<R, E>(id: VideoId, work: fn() -> R fails E) -> R {
  slots.run_when_free(id, () => 1, 30s, work) else fail Refusal.busy
}

fn receive_alone(home: Path, id: VideoId, index: Size, piece: [u8]) -> Size {
  // A piece is counted only once it's on disk.
  claim before catalog.Catalog.record_piece(_, counted_id, ticket, counted, _, _) {
    counted_id == id and counted == index and any io.save(path, saved, durable) returned _ {
      path == path_of(home, ticket, index) and saved == piece and durable
    }
  }

  // It's confirmed only once the count is on disk too.
  claim if succeeds {
    (result == index + 1
        and catalog.Catalog.record_piece returned _
        and catalog.change<()>(_) returned _)
      or any catalog.Catalog.progress(_, asked) returned some(progress) {
        asked == id and index < progress.next and result == progress.next
      }
  }

  // The upload starts over only if its hash isn't its id.
  claim before catalog.Catalog.restart_upload(_, restarted, _, _) {
    restarted == id and hashes_to(_, id) returned false
  }

  progress = database.state().progress(id) else fail Refusal.missing
  if index >= progress.shape.piece_count() { fail Refusal.missing }
  if index > progress.next { fail Refusal.order }
  if piece.size != progress.shape.size_of(index) { fail Refusal.size }
  if index < progress.next { return progress.next }

  upload = database.state().uploads.get(id) else panic("a video that lacks a piece has an upload")
  var hash = Sha256.restore_state(upload.hash_state) else panic("only a hash's state is saved")
  hash.add(piece)
  if index + 1 == upload.shape.piece_count() and not hashes_to(hash, id) {
    catalog.change((state, now) => state.restart_upload(id, upload.ticket, now))
    fail Refusal.mismatch
  }

  leave_room_for_catalog(home, piece.size)
  io.make_folders("{home}/inbox/{upload.ticket}")
  io.save(path_of(home, upload.ticket, index), piece)
  catalog.change(
    (state, now) => state.record_piece(id, upload.ticket, index, hash, now),
    is_intake: true,
  )
  index + 1
}

// A video leaves the inbox only once the catalog has saved it, so a full inbox would stay full. Not
// every disk says how much is free.
fn leave_room_for_catalog(home: Path, size: Size) {
  :ok(space) = FileInfo.disk_space(home) else return
  if space.total > 0 and space.available < size + catalog_room { fail io.error(home, :full) }
}

pub fn read_piece(home: Path, upload: Upload, index: Size) -> List<u8> {
  claim if succeeds { result.size <= upload.shape.piece_size }
  claim before files.read_exactly(path, _, _) { path == path_of(home, upload.ticket, index) }

  files.read_exactly(
    path_of(home, upload.ticket, index),
    upload.shape.size_of(index),
    read_patience,
  ) else fail Spoiled {}
}

spec fn joined(content: [List<u8>], count: Int) -> [u8] {
  if count <= 0 {
    []
  } else {
    joined(content, count - 1) + (content.get(count - 1) else [])
  }
}

spec fn read_only_from(content: [List<u8>]) -> Bool {
  every read_piece(_, _, index) returned piece { content.get(index) == piece }
}

// Returns each piece's checksum, if together the pieces are still the video that `id` names.
pub fn checksums(home: Path, id: VideoId, upload: Upload) -> List<Checksum> {
  // **The checksums are those of pieces that together hash to the video's id.**
  claim every content: List<List<u8>> {
    if succeeds and read_only_from(content) {
      result.size == upload.shape.piece_count()
        and result.size <= content.size
        and (every index, checksum in result { checksum == sha256.sha256_of(content[index]) })
        and codec.hex(sha256.sha256_of(joined(content, result.size))) == id
    }
  }

  var whole = Sha256(), found = List<Checksum>()
  spec var hashed: List<u8> = []
  for index in 0..upload.shape.piece_count() {
    invariant found.size == index
      and hashed.size <= index * upload.shape.piece_size
      and whole.has_input(hashed)
    invariant every content: List<List<u8>> {
      if read_only_from(content) {
        index <= content.size
          and hashed == joined(content, index)
          and every done, checksum in found { checksum == sha256.sha256_of(content[done]) }
      }
    }

    piece = read_piece(home, upload, index)
    whole.add(piece)
    spec hashed = hashed + piece
    found.push(sha256.sha256(piece))
  }

  if not hashes_to(whole, id) { fail Spoiled {} }
  found
}

pub fn has_folder(home: Path, upload: Upload) -> Bool { io.exists("{home}/inbox/{upload.ticket}") }

// Call this only for an upload that's `Spoiled`.
pub fn start_over(id: VideoId, upload: Upload) {
  Log.line("the inbox lost part of {id}, so its upload starts over")
  catalog.change((state, now) => state.restart_upload(id, upload.ticket, now))
}

pub fn discard(home: Path, upload: Upload) { io.remove_tree("{home}/inbox/{upload.ticket}") }

// Removes the pieces of uploads that have been stored, dropped or started over.
pub fn sweep(home: Path) {
  claim never uses files except [files.read, remove_folder]

  // **It spares the folder of every open upload.** It lists the folders first, so that any upload
  // that has one is already in the catalog.
  claim before catalog.Catalog.open_tickets(_) { io.list_names returned _ }
  claim before remove_folder(_, folder) {
    last catalog.Catalog.open_tickets returned tickets
      and every ticket in tickets { "{ticket}" != folder }
  }

  folders = io.list_names("{home}/inbox") catch io.Error { reason: :missing, .. } { return }
  in_use = Set.of(database.state().open_tickets().map(ticket => "{ticket}"))
  for folder in folders {
    if not in_use.has(folder) { remove_folder(home, folder) }
  }
}

fn remove_folder(home: Path, folder: Str) { io.remove_tree("{home}/inbox/{folder}") }
