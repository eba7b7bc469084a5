// Whatever the server is doing when part of a drive stops answering, the rest goes on.
import server/scenarios {
  checkpoint, close, consistently, send_sigterm, set_disk_fault, wait, write_bytes,
  write_bytes_until, write_file,
}
import ./judge { outlasts_any_drive }
import ./scene {
  ask, found, id_of, is_safe, lose_disk, on_drive, record_of, token, upload, with_drives,
}

with scenarios

const video = "first steps"

// Like `ask`, but it waits for longer than the server waits for a drive.
fn ask_patiently(who: Str, request: Str) -> Text {
  _ = write_bytes(who, "HELLO {token(who)}\n", 1s)
  reply = write_bytes_until(who, "{request}\n", 3m, sent => not sent.bytes().is_empty())
  close(who)
  reply.bytes().utf8_lossy().trim_end()
}

test "every request that meets a hung drive is answered" {
  (who, request, reply) = each(
    ("bo", "GET {id_of(video)} 0", "OK 4\nfirs"),
    ("ann", "SPACE 1", "OK 0"),
    ("admin", "REVIVE a", "ERR down"),
  )
  with_drives([8, 8, 4], () => {
    upload("ann", video)
    set_disk_fault(:stalled("data/drives/a"))
    expect ask_patiently(who, request) == reply
  })
}

test "the keeper works round a hang, wherever on a drive it is" {
  set_time_limit(120s)
  with_drives([100, 90, 80], () => {
    upload("ann", video)
    expect ask("admin", "ADD d 200") == "OK"
    write_file(on_drive("d", "bath", "00000.data"), "left by a crash")
    write_file(on_drive("d", video, "00000.data"), "left by a crash")
    set_disk_fault(
      :stalled(
        each(
          "data/drives/a/label.txt",           // for the probe
          on_drive("a", video, "00000.data"),  // for a reading
          "data/drives/d/{id_of("bath")}",     // for a write
          "data/drives/d/{id_of(video)}",      // for tidying
        )
      )
    )

    expect ask("admin", "REVIVE b") == "OK"  // That starts a patrol.
    upload("ann", "bath")
    wait(5m)
    for clip in [video, "bath"] { expect is_safe("ann", clip) }
    set_disk_fault(:ok)
    for clip in [video, "bath"] { expect outlasts_any_drive(["a", "b", "c", "d"], clip) }
  })
}

test "a drive that's slow to wake isn't given up on" {
  with_drives([8, 8, 4], () => {
    set_disk_fault(:stalled("data/drives/a"))
    expect consistently(20s, () => ask("ann", "DRIVES").starts_with("DRIVE a working"))
  })
}

test "a shutdown doesn't wait for a hung drive" {
  with_drives([8, 8], () => {
    set_disk_fault(:stalled("data/drives/a"))
    wait(6s)
    since = checkpoint()
    send_sigterm()
    expect since.exit_codes() == [0] and checkpoint().at - since.at < 5000
    expect not since.was_logged("missing")
  })
}

test "RECOVER works round a drive that hangs" {
  with_drives([8, 8, 4], () => {
    upload("ann", video)
    lose_disk(() => {})
    set_disk_fault(:stalled(each("data/drives/a", "data/drives/a/records", record_of("a", video))))
    expect ask_patiently("admin", "RECOVER") == "{found(video)}\nOK 1"
  })
}
