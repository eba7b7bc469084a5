// How complete uploads get from the inbox to the drives.
import server/scenarios { read_file, read_file_bytes, remove_file, write_file }
import ./scene { ask, begin, id_of, on_drive, put, upload, with_drives }

with scenarios

const video = "first steps"

test "a video is spread over the drives with parity, and leaves the inbox" {
  with_drives([100, 50, 4], () => {
    upload("ann", video)
    expect read_file(on_drive("a", video, "00000.data")) == "firs"
    expect read_file(on_drive("b", video, "00001.data")) == "t st"
    expect read_file_bytes(on_drive("c", video, "00000-00001.parity")) == [0x12, 0x49, 0x01, 0x07]
    expect read_file(on_drive("a", video, "00002.data")) == "eps"
    expect read_file(on_drive("b", video, "00002-00002.parity")) == "eps"
    expect read_file("data/inbox/1/0") is none
    expect ask("ann", "DRIVES")
      == "DRIVE a working 100 7\nDRIVE b working 50 7\nDRIVE c working 4 4\nOK"

    // It's not stored a second time, for this phone or another.
    expect put("ann", video, 2) == "OK 3"
    expect begin("bo", video) == "OK 3 3 4"
  })
}

test "an upload that spoils in the inbox starts over, and doesn't reach the drives" {
  with_drives([100, 100], () => {
    _ = begin("ann", video)
    for index in 0..2 { _ = put("ann", video, index) }
    if each(true, false) {
      write_file("data/inbox/1/1", "junk")
    } else {
      remove_file("data/inbox/1/1")
    }

    expect put("ann", video, 2) == "OK 3"

    expect begin("ann", video) == "OK 0 3 4"
    expect read_file(on_drive("a", video, "00000.data")) is none
    upload("ann", video)
    expect read_file(on_drive("a", video, "00000.data")) == "firs"
  })
}

test "a drive that won't take a piece is left out" {
  with_drives([100, 100, 100], () => {
    write_file("data/drives/b/{id_of(video)}", "a file where the folder should go")
    upload("ann", video)
    expect ask("ann", "DRIVES")
      == "DRIVE a working 100 11\nDRIVE b working 100 0\nDRIVE c working 100 11\nOK"
  })
}
