// The admin's DROP, which ends an upload that no phone is going to finish.
import server/scenarios { power_loss, start }
import ./scene { ask, begin, download, id_of, is_safe, manage, put, stage, upload, with_drives }

with scenarios

const video = "she took her first steps across the hall"  // ten pieces

fn drop(who: Str, clip: Str) -> Text { ask(who, "DROP {id_of(clip)}") }

test "the admin can undo a BEGIN that gave the wrong size" {
  with_drives([100, 100], () => {
    expect ask("bo", "BEGIN {id_of(video)} 100 clip.mov") == "OK 0 25 4"
    expect begin("ann", video) == "ERR size" and begin("ann", "bath") == "ERR full"
    expect drop("ann", video) == "ERR denied"
    expect drop("admin", video) == "OK" and begin("ann", "bath") == "OK 0 1 4"
    expect drop("admin", video) == "ERR missing"

    power_loss()
    start([])
    expect stage(video) == "missing" and begin("ann", video) == "OK 0 10 4"
    upload("ann", video)
    expect stage(video) == "protected"
  })
}

test "an upload that has all its pieces can't be dropped" {
  with_drives([40, 40], () => {
    _ = begin("ann", video)
    manage(["FAIL b"])
    upload("ann", video)
    expect stage(video) == "waiting" and drop("admin", video) == "ERR complete"

    manage(["REVIVE b"])
    expect stage(video) == "protected" and drop("admin", video) == "ERR complete"
    expect download("ann", video) == video
  })
}

test "dropping a lost video's second upload leaves the video" {
  with_drives([100, 100], () => {
    upload("ann", video, "v.mov")
    manage(["FAIL a", "FAIL b", "ADD c 100", "ADD d 100"])
    expect begin("ann", video) == "OK 0 10 4"
    for index in 0..3 { _ = put("ann", video, index) }
    expect drop("admin", video) == "OK"
    expect ask("ann", "STATUS {id_of(video)}") == "OK lost 40 10 v.mov"

    manage(["REVIVE a", "REVIVE b"])
    expect is_safe("ann", video) and download("ann", video) == video
  })
}
