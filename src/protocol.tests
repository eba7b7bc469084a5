const id = "ab".repeat(32)

expect parse("BEGIN {id} 9 First steps.mov") is some(:begin(_, 9, "First steps.mov"))
expect parse("PUT {id} 0 4194304") is some(:put(_, 0, 4_194_304))

test "a line with a bad argument isn't a request" {
  line = each(
    "BEGIN {id} 0 empty.mov",
    "BEGIN {id} 9",
    "BEGIN {id} 9 ",
    "BEGIN {id} 9 two\rlines",
    "BEGIN {id.upper_ascii()} 9 a.mov",
    "BEGIN {id} 99999999999999999999 a.mov",
    "PUT ../{id} 0 4",
    "PUT {id} -1 4",
    "DROP ../{id}",
    "PUT {id} 0 4194305",
  )
  expect parse(line) is none
}

test "no line makes the parser panic" (line: List<u8>) { _ = parse(line) }
