fn expect_plain_answer(text: Str) {
  scan = Scan(text)
  key = scan.key(0, text.size)
  expect key.bytes[..key.size] == sentences.key(text).bytes

  var events = List<Size>(), at: Size = 0, kept = 0
  for c in text.chars {
    next = text.decode_char(at + c.utf8_size())?.0 else 'x'
    ends_line = c == '\n' or (c == '\r' and next != '\n')
    if sentences.is_stop(c) or (ends_line and (next.is_space() or next < ' ')) { events.push(at) }
    expect scan.key_offset(at) == kept
    if not sentences.comes_with_wrapping(c) { kept += c.utf8_size() }
    at += c.utf8_size()
  }

  expect scan.events == events
}

test "any text gives the plain keys and events" (text: Text, indent: u8) {
  expect_plain_answer("x".repeat(indent) + text)
}

test "each kind of character, at every place in a block" {
  sample = "a.\r\n\r\n\u{3000}“é”…\r\r\u{a0}b-\u{2010}c\n\t。\u{200b}😀!"
  for indent in 0..=130 { expect_plain_answer("x".repeat(indent) + sample) }
}

test "a text that's all stops" { expect_plain_answer("?".repeat(1000)) }

test "every character that matters is looked at" {
  for code in 0x80..=0x1_ffff {
    c = Char.of(u32(code)) else continue
    if sentences.is_stop(c) or sentences.comes_with_wrapping(c) {
      bytes = "{c}"
      for third in 0..256 {
        expect is_unusual(bytes[0], bytes[1], bytes.get(2) else u8(third))
      }
    }
  }
}
