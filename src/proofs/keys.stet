// Why comparing two sentences as they're written compares their keys.
part of keys

spec fn are_alike(left: [u8], right: [u8], size: Int) -> Bool {
  0 <= size <= min(left.size, right.size)
    and every k in 0..size { unwrapped(left[k]) == unwrapped(right[k]) }
}

spec fn starts_with_wrapping(text: [u8]) -> Bool {
  text.size > 0 and utf8_whole(text, 0) and is_wrapping(utf8_point(text, 0))
}

proof fn alike_start_is_ignored(left: [u8], right: [u8], size: Int) {
  spec applies = is_utf8(left)
    and is_utf8(right)
    and are_alike(left, right, size)
    and not is_continuation_byte(left, size)
  claim if applies { is_utf8(left[size..]) and is_utf8(right[size..]) }
  claim if applies {
    (key_of(left) == key_of(right)) == (key_of(left[size..]) == key_of(right[size..]))
  }

  decreases size

  if applies and size > 0 {
    width = utf8_width(left[0])
    alike_start_is_ignored(left[width..], right[width..], size - width)
  }
}

// The texts are alike for `size` bytes, which isn't the whole of the first character.
proof fn unlike_starts_differ(left: [u8], right: [u8], size: Int) {
  require is_utf8(left), is_utf8(right), are_alike(left, right, size)
  require every k in 1..size + 1 { is_continuation_byte(left, k) }
  require size == min(stride, min(left.size, right.size))
    or (size < min(left.size, right.size) and unwrapped(left[size]) != unwrapped(right[size]))
  claim left.size + right.size == 0
    or starts_with_wrapping(left)
    or starts_with_wrapping(right)
    or key_of(left) != key_of(right)
}
