// Connections, and the commands for drives.
import tasks
import server/scenarios {
  checkpoint, power_loss, read_file, send_sigterm, set_disk_fault, start, write_bytes,
}
import ./scene { ask, with_server }

with scenarios

test "drives of unequal size are added, and outlast a power failure" {
  with_server(() => {
    expect ask("admin", "ADD laptop 500") == "OK"
    expect ask("admin", "ADD attic 2000") == "OK"
    expect ask("admin", "ADD attic 7") == "ERR exists"

    power_loss()
    start([])
    expect ask("later", "DRIVES") == "DRIVE attic 2000 0\nDRIVE laptop 500 0\nOK"
    expect read_file("data/drives/attic/label.txt") == "attic"
  })
}

test "of two clients that add the same drive at once, one is refused" {
  with_server(() => {
    replies = simulate(only: [], () => tasks.map_index(2, i => ask("client-{i}", "ADD attic 9")))
    expect replies.sorted() == ["ERR exists", "OK"]
  })
}

test "a bad line closes the connection, and the lines after it aren't run" {
  with_server(() => {
    line = each(
      "DANCE",
      "ADD ../attic 9",
      "ADD Attic 9",
      "ADD attic 0",
      "ADD attic -1",
      "x".repeat(2000),
    )
    reply = write_bytes("stranger", "{line}\nADD attic 9\n", 1s)
    expect reply.bytes() == "ERR bad\n" and reply.is_closed()
    expect ask("admin", "DRIVES") == "OK"
  })
}

test "a drive that can't be saved isn't confirmed" {
  with_server(() => {
    set_disk_fault(:full)
    expect ask("admin", "ADD attic 9") == "ERR down"
    set_disk_fault(:ok)
    expect ask("admin", "ADD attic 9") == "OK"
  })
}

test "a shutdown doesn't wait for an idle client" {
  with_server(() => {
    expect ask("admin", "DRIVES") == "OK"
    since = checkpoint()
    send_sigterm()
    expect since.exit_codes() == [0]
    expect checkpoint().at - since.at < 1000
  })
}
