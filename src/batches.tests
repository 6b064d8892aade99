// Writes each piece as text, with a ! before a line that's too large.
fn split_text(text: Str, max_bytes: ByteLimit, max_lines: Lines = 100) -> List<Text> {
  split(text.bytes, Limits { max_bytes, max_lines }).map(piece => match piece {
    :batch(batch) => batch.body.utf8_lossy()
    :too_large(line) => "!{line.utf8_lossy()}"
  })
}

test "a batch is filled up to the byte limit, counting newlines" {
  expect split_text("a\nb\nc\n", 4) == ["a\nb\n", "c\n"]
  expect split_text("a\nb\nc\n", 3) == ["a\n", "b\n", "c\n"]
}

test "a batch is filled up to the line limit, counting blank lines" {
  expect split_text("a\n\n\nb\r\nc\n", 100, max_lines: 2) == ["a\n\n", "\nb\r\n", "c\n"]
}

test "a line that's one byte over the limit is too large" {
  expect split_text("abc\nabcd\nab\n", 4) == ["abc\n", "!abcd\n", "ab\n"]
}

test "an unfinished line is left over, unless it's already too large" {
  expect split_text("", 4).is_empty()
  expect split_text("a\nabc", 4) == ["a\n"]
  expect split_text("a\nabcd", 4) == ["a\n", "!abcd"]
}

type Small = Int where 1 <= it <= 12

test "matches a model that places one line at a time" (
  sizes: List<Small>,
  max_bytes: Small,
  max_lines: Small,
) {
  lines = sizes.map(size => "x".repeat(size - 1) + "\n")
  var expected = List<Text>()
  for line in lines {
    if line.size > max_bytes {
      expected.push("!{line}")
    } else if expected.last() is some(last)
        and not last.starts_with("!")
        and last.size + line.size <= max_bytes
        and last.count("\n") < max_lines {
      expected[expected.size - 1] += line
    } else {
      expected.push(line)
    }
  }

  expect split_text(lines.join(""), max_bytes, max_lines) == expected
}
