// Finding videos and getting them back.
import server/scenarios { remove_file }
import ./scene { ask, begin, download, files_on, id_of, on_drive, rot, upload, with_drives }

with scenarios

const video = "she took her first steps!"  // seven pieces, the last of one byte

test "any phone can list the family's videos and download them" {
  with_drives([100, 50, 8], () => {
    upload("ann", video, "First steps.mov")
    _ = begin("ann", "bath", "bath.mov")
    expect ask("bo", "LIST").lines() == [
      "VIDEO {id_of(video)} protected 25 7 First steps.mov",
      "VIDEO {id_of("bath")} uploading 4 1 bath.mov",
      "OK",
    ]
    expect ask("bo", "STATUS {id_of(video)}") == "OK protected 25 7 First steps.mov"
    expect download("bo", video) == video

    expect download("bo", "bath") == "ERR not_yet"
    expect download("bo", "never sent") == "ERR missing"
    expect ask("bo", "STATUS {id_of("never sent")}") == "ERR missing"
    expect ask("bo", "GET {id_of(video)} 7") == "ERR missing"
  })
}

test "a download is right when any one drive has lost or garbled all its pieces" {
  with_drives([100, 50, 8, 4], () => {
    upload("ann", video)
    paths = files_on(each("a", "b", "c", "d"), video)
    is_garbled = each(true, false)
    expect not paths.is_empty()
    for path in paths {
      if is_garbled { rot(path) } else { remove_file(path) }
    }

    expect download("bo", video) == video
  })
}

test "a piece that can't be rebuilt is refused, and never sent wrong" {
  with_drives([100, 90, 80], () => {
    upload("ann", video)
    rot(on_drive("a", video, "00000.data"))
    rot(each(on_drive("b", video, "00001.data"), on_drive("c", video, "00000-00001.parity")))
    expect ask("bo", "GET {id_of(video)} 0") == "ERR lost"
    expect ask("bo", "GET {id_of(video)} 2") == "OK 4\n her"
  })
}
