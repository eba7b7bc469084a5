// These tests break each of the catalog's rules on purpose. The server never does, so nothing else
// would notice if one were weakened.

const stored: VideoId = "a".repeat(64)
const began = Moment.epoch()

// A video of two pieces, with its parity on the last of these drives.
fn video_on(drives: [DriveName], size: Int = 8, checksum: u8 = 0) -> Video {
  layout = planner.plan(Shape { size, piece_size: 4 }, Map.of(drives, drive => (drive, 100)))
    else panic("there's room")
  Video { title: "bath.mov", checksums: [[0; 32], [checksum; 32]], layout }
}

fn sample() -> Catalog {
  var state = Catalog {}
  for name in ["a", "b", "c", "d"] { state.add_drive(name, 100) }
  state.put_video(stored, video_on(["a", "b", "c"]))
  state
}

// The name of the rule that an edit breaks.
fn broken_rule(before: Catalog, make_edit: fn(edit Catalog), now: Moment = began) -> Text? {
  var after = copy before, tx = saved_state.fake_tx("", now)
  make_edit(edit after)
  saved_state.run_rules(before, after, edit tx)
  tx.broken_rule.map(rule => copy Str(rule.text()))
}

test "a stored video may move, but can't be dropped or altered" {
  expect broken_rule(sample(), state => state.put_video(stored, video_on(["b", "c", "d"]))) is none
  expect broken_rule(sample(), state => state.videos.remove(stored))
    == "a stored video is never dropped"

  altered = each(video_on(["a", "b", "c"], size: 7), video_on(["a", "b", "c"], checksum: 1))
  expect broken_rule(sample(), state => state.videos.put(stored, altered))
    == "a stored video keeps its size and checksums"
}

test "a lost video is cut as it was before, whatever the piece size is now" {
  var before = sample()
  for name in ["a", "b"] { before.set_drive_status(name, :failed) }
  expect broken_rule(before, state => {
    expect state.offer("ann", stored, "bath.mov", 8, 2, began).shape.piece_size == 4
  }) is none

  expect broken_rule(
    before,
    state => state.start_upload(stored, "bath.mov", Shape { size: 8, piece_size: 2 }, began),
  ) == "a video is always cut the same way"
}

const sending: VideoId = "b".repeat(64)

// Ann has sent some of a video's four pieces.
fn with_upload(received: Size) -> Catalog {
  var state = sample()
  _ = state.offer("ann", sending, "cake.mov", 16, 4, began)
  for index in 0..received { state.record_piece(sending, 1, index, Sha256(), began) }
  state
}

fn Catalog.set_received(edit self, received: Size) {
  _ = @uploads.update(sending, upload => upload.received = received)
}

const keeps_pieces = "an upload keeps the pieces that were confirmed"

test "an upload's count only goes up, a piece at a time" {
  expect broken_rule(with_upload(2), state => state.set_received(3)) is none
  expect broken_rule(with_upload(2), state => state.set_received(each(0, 1, 4))) == keeps_pieces
}

test "an upload starts over only at its end, and in a new folder" {
  shape = Shape { size: 16, piece_size: 4 }
  received: Size = each(0..=4)
  expect broken_rule(
    with_upload(received),
    state => state.start_upload(sending, "cake.mov", shape, began),
  ) == if received >= 3 { none } else { keeps_pieces }

  expect broken_rule(with_upload(4), state => state.set_received(0)) == keeps_pieces
  expect broken_rule(with_upload(4), state => state.last_ticket = 0)
    == "a ticket is never used again"
}

test "only an unfinished upload is dropped, after thirty days or once no phone has it" {
  is_finished = each(true, false)
  (idle, is_erased) = (each(-24h, 24h * 30 - 1ms, 24h * 30), each(true, false))
  broken = broken_rule(with_upload(if is_finished { 4 } else { 3 }), now: began + idle, state => {
    if is_erased { state.originals.remove(("ann", sending)) }
    state.uploads.remove(sending)
  })

  is_fair = not is_finished and (is_erased or idle == 24h * 30)
  expect broken == if is_fair { none } else { keeps_pieces }
}

test "the admin's word lets just one upload go, and only if it's unfinished" {
  (is_finished, ticket) = (each(true, false), each(1, 2))
  broken = broken_rule(with_upload(if is_finished { 4 } else { 3 }), state => {
    state.last_dropped = ticket
    state.uploads.remove(sending)
  })

  expect broken == if ticket == 1 and not is_finished { none } else { keeps_pieces }
}

test "not even RECOVER may change a stored video's size" {
  broken = broken_rule(sample(), state => {
    state.recuts += 1
    state.videos.put(stored, video_on(["a", "b", "c"], size: 7))
  })

  expect broken == "a stored video keeps its size and checksums"
}
