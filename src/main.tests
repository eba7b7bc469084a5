// Connections, and the commands for drives.
import tasks
import server/scenarios {
  checkpoint, close, count_writes_containing, power_loss, read_file, send_sigterm, set_disk_fault,
  start, write_bytes,
}
import ./scene { ask, token, with_server }

with scenarios

test "drives of unequal size are added, and outlast a power failure" {
  with_server(() => {
    expect ask("admin", "ADD laptop 500") == "OK"
    expect ask("admin", "ADD attic 2000") == "OK"
    expect ask("admin", "ADD attic 7") == "ERR exists"

    power_loss()
    start([])
    expect ask("ann", "DRIVES") == "DRIVE attic working 2000 0\nDRIVE laptop working 500 0\nOK"
    expect read_file("data/drives/attic/label.txt") == "attic"
  })
}

test "of two clients that add the same drive at once, one is refused" {
  with_server(() => {
    replies = simulate(only: [], () => tasks.map_index(2, i => ask("admin/{i}", "ADD attic 9")))
    expect replies.sorted() == ["ERR exists", "OK"]
  })
}

test "a bad line closes the connection, and the lines after it aren't run" {
  with_server(() => {
    line = each(
      "DANCE",
      "ADD ../attic 9",
      "ADD Attic 9",
      "ADD attic 0",
      "ADD attic -1",
      "x".repeat(2000),
    )
    reply = write_bytes("admin", "HELLO {token("admin")}\n{line}\nADD attic 9\n", 1s)
    expect reply.bytes() == "OK admin\nERR bad\n" and reply.is_closed()
    close("admin")
    expect ask("admin", "DRIVES") == "OK"
  })
}

test "a drive that can't be saved isn't confirmed" {
  with_server(() => {
    set_disk_fault(:full)
    expect ask("admin", "ADD attic 9") == "ERR down"
    set_disk_fault(:ok)
    expect ask("admin", "ADD attic 9") == "OK"
  })
}

test "a shutdown doesn't wait for an idle client" {
  with_server(() => {
    expect write_bytes("ann", "HELLO {token("ann")}\n", 1s).bytes() == "OK ann\n"
    since = checkpoint()
    send_sigterm()
    expect since.exit_codes() == [0]
    expect checkpoint().at - since.at < 1000
  })
}

test "nothing runs without the right token" {
  with_server(() => {
    (hello, refusal) =
      each(("HELLO guess", "ERR token\n"), ("HELLO ", "ERR token\n"), ("DRIVES", "ERR bad\n"))
    reply = write_bytes("stranger", "{hello}\nADD attic 9\n", 1s)
    expect reply.bytes() == refusal and reply.is_closed()
    expect ask("ann", "DRIVES") == "OK"
  })
}

test "only the admin may change the drives" {
  with_server(() => {
    expect ask("admin", "ADD attic 9") == "OK"
    expect ask("ann", each("ADD laptop 9", "FAIL attic", "REVIVE attic")) == "ERR denied"
    expect ask("ann", "DRIVES") == "DRIVE attic working 9 0\nOK"
  })
}

test "a token is never logged, saved or sent back" {
  with_server(() => {
    since = checkpoint()
    secret = token("admin")
    expect ask("admin", "ADD attic 9") == "OK"
    for at, line in ["HELLO {secret}x", "hello {secret}", "HELLO {secret}\nHELLO {secret}"] {
      expect not write_bytes("stranger/{at}", "{line}\n", 1s).bytes().contains(secret)
    }

    expect since.places_reached(secret) == [] and count_writes_containing(secret) == 0
  })
}
