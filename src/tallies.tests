test "a listing isn't shared with a newer job, or for long" {
  began = Stamp { time: Clock.monotonic(), wakeups: 1 }
  var book = TallyBook {}
  book.note_listing("a", Map(), began)
  expect book.is_listed("a", Stamp { ..began, time: began.time + 4s })
    and not book.is_listed("b", began)
  expect not book.is_listed("a", Stamp { ..began, time: began.time + 5s })
  expect not book.is_listed("a", Stamp { ..began, wakeups: 2 })
}
