import ./characters

fn expect_plain_answer(text: Str) {
  scan = Scan(text)
  key = scan.bare_key(0, text.size)
  expect key.bytes[..key.size] == keys.bare_key(text).bytes

  var events = List<Size>(), at: Size = 0, kept = 0
  for c in text.chars {
    next = text.decode_char(at + c.utf8_size())?.0 else 'x'
    ends_line = c == '\n' or (c == '\r' and next != '\n')
    if characters.is_stop(c) or (ends_line and (next.is_space() or next < ' ')) { events.push(at) }
    if c == '…' { events.extend([at + 1, at + 2]) }
    expect scan.key_offset(at) == kept
    kept += keys.bare_key("{c}").size
    at += c.utf8_size()
  }

  expect scan.events == events
}

test "any text gives the plain keys and events" (text: Text, indent: u8) {
  expect_plain_answer("x".repeat(indent) + text)
}

test "each kind of character, at every place in a block" {
  sample = "a.\r\n\r\n\u{3000}“é”…\r\r\u{a0}b-\u{2010}c\n\t。\u{200b}😀‚—!"
  for indent in 0..=130 { expect_plain_answer("x".repeat(indent) + sample) }
}

test "a text that's all stops" { expect_plain_answer("?".repeat(1000)) }

test "every character that matters is looked at" {
  for code in 0x80..=0x1_ffff {
    c = Char.of(u32(code)) else continue
    if characters.is_stop(c) or characters.comes_with_wrapping(c) { expect is_unusual("{c}"[0]) }
  }
}

test "every character that's near the quotes gets its own key" {
  for code in 0x1f00..0x2100 { expect_plain_answer("{Char.of(u32(code)) else continue}") }
}
