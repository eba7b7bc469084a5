const id = "ab".repeat(32)

expect parse("BEGIN {id} 9 First steps.mov") is some(:begin(_, 9, "First steps.mov"))
expect parse("PUT {id} 0 4194304") is some(:put(_, 0, 4_194_304))

test "a line with a bad argument isn't a request" {
  line = each(
    "BEGIN {id} 0 empty.mov",
    "BEGIN {id} 9",
    "BEGIN {id} 9 ",
    "BEGIN {id} 9 two\rlines",
    "BEGIN {id.upper_ascii()} 9 a.mov",
    "BEGIN {id} 99999999999999999999 a.mov",
    "PUT ../{id} 0 4",
    "PUT {id} -1 4",
    "DROP ../{id}",
    "MOVE a ../b",
    "MOVE a b c",
    "PUT {id} 0 4194305",
  )
  expect parse(line) is none
}

test "no line makes the parser panic" (line: List<u8>) { _ = parse(line) }

fn title_in(sent: Str) -> Text? {
  :begin(_, _, title) = try parse("BEGIN {id} 9 {sent}") else panic("it's a BEGIN")
  title
}

test "each character in a title is kept, taken out or refused" {
  for code in 0..0x11000 {
    char = Char.of(u32(code)) else continue
    expected: Text? = match code {
      0x61C | 0x200E | 0x200F | 0x202A..=0x202E | 0x2066..=0x2069 => "ab"
      0..=0x1F | 0x7F..=0x9F | 0x2028 | 0x2029 => none
      else => "{char}a{char}{char}b{char}"
    }

    expect title_in("{char}a{char}{char}b{char}") == expected
  }
}

test "a title's marks count toward its size, but don't make a title" {
  (letters, marks) =
    ("a".repeat(each(0, 1, 251, 252, 253, 254, 255, 256)), each("", "\u{61C}", "\u{2066}"))
  fits = not letters.is_empty() and letters.size + marks.size <= 255
  expect title_in("{marks}{letters}") == if fits { some(letters) } else { none }
}
