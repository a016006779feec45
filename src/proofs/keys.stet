// Why comparing two sentences as they're written compares their keys.
part of keys

spec fn are_alike(left: [u8], right: [u8], size: Int) -> Bool {
  0 <= size <= min(left.size, right.size)
    and every k in 0..size { line_feed_as_space(left[k]) == line_feed_as_space(right[k]) }
}

proof fn alike_start_is_ignored(left: [u8], right: [u8], size: Int) {
  spec applies = is_utf8(left)
    and is_utf8(right)
    and are_alike(left, right, size)
    and not is_continuation_byte(left, size)
  claim if applies { is_utf8(left[size..]) and is_utf8(right[size..]) }
  claim if applies {
    (bare_key_of(left) == bare_key_of(right))
      == (bare_key_of(left[size..]) == bare_key_of(right[size..]))
  }

  decreases size

  if applies and size > 0 {
    width = utf8_width(left[0])
    alike_start_is_ignored(left[width..], right[width..], size - width)
  }
}
