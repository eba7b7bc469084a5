// Receives uploads. Their pieces wait under inbox/, on the server's own disk, until all have come.
import codec
import io
import sha256 { Sha256 }
import server/slots
import ./catalog { Upload, database }
import ./files
import ./names { VideoId }
import ./refusal { Refusal }
import ./video { Checksum }

const read_patience = 1m  // It's long, since giving up costs the phone its whole upload.

// What's in the inbox is no longer what the phone sent.
pub data Spoiled {}

// Takes a video's next piece, and returns the number of the one to send after it. Sending a piece
// again does nothing, so a phone can repeat one whose reply it missed.
pub fn receive(home: Path, id: VideoId, index: Size, piece: [u8]) -> Size {
  // Two connections take turns, or one could overwrite a piece that the other had just counted.
  slots.run_when_free(id, () => 1, 30s, () => receive_alone(home, id, index, piece))
    else fail Refusal.busy
}

fn receive_alone(home: Path, id: VideoId, index: Size, piece: [u8]) -> Size {
  // A piece is counted only once it's on disk.
  claim before catalog.Catalog.record_piece(_, _, _, _, _, _) { io.save returned _ }

  progress = database.state().progress(id) else fail Refusal.missing
  if index >= progress.shape.piece_count() { fail Refusal.missing }
  if index > progress.next { fail Refusal.order }
  if piece.size != progress.shape.size_of(index) { fail Refusal.size }
  if index < progress.next { return progress.next }

  upload = database.state().uploads.get(id) else panic("a video that lacks a piece has an upload")
  var hash = Sha256.restore_state(upload.hash_state) else panic("only a hash's state is saved")
  hash.add(piece)
  if index + 1 == upload.shape.piece_count() and codec.hex(hash.digest()) != id {
    catalog.change((state, now) => state.restart_upload(id, upload.ticket, now))
    fail Refusal.mismatch
  }

  io.make_folders("{home}/inbox/{upload.ticket}")
  io.save("{home}/inbox/{upload.ticket}/{index}", piece)
  catalog.change((state, now) => state.record_piece(id, upload.ticket, index, hash, now))
  index + 1
}

pub fn read_piece(home: Path, upload: Upload, index: Size) -> List<u8> {
  files.read_exactly(
    "{home}/inbox/{upload.ticket}/{index}",
    upload.shape.size_of(index),
    read_patience,
  ) else fail Spoiled {}
}

// Returns each piece's checksum, if together the pieces are still the video that `id` names.
pub fn checksums(home: Path, id: VideoId, upload: Upload) -> List<Checksum> {
  var whole = Sha256(), found = List<Checksum>()
  for index in 0..upload.shape.piece_count() {
    piece = read_piece(home, upload, index)
    whole.add(piece)
    found.push(sha256.sha256(piece))
  }

  if codec.hex(whole.digest()) != id { fail Spoiled {} }
  found
}

pub fn discard(home: Path, upload: Upload) { io.remove_tree("{home}/inbox/{upload.ticket}") }

// Removes the pieces of uploads that have been stored, dropped or started over.
pub fn sweep(home: Path) {
  // List the folders first, so that any upload that has one is already in the catalog.
  folders = io.list_names("{home}/inbox") catch io.Error { reason: :missing, .. } { return }
  in_use = Set.of(database.state().uploads.all().values().map(upload => "{upload.ticket}"))
  for folder in folders {
    if not in_use.has(folder) { io.remove_tree("{home}/inbox/{folder}") }
  }
}
