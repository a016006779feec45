import system { FakeDisk }

fn disk_with_drafts() -> FakeDisk {
  var disk = FakeDisk.new()
  disk.files["long"] = List.filled(min_file_size, u8('a'))
  disk.files["other"] = List.filled(min_file_size, u8('b'))
  disk.files["short"] = List.filled(min_file_size - 1, u8('c'))
  disk
}

with Fs, Disk, FileInfo, FileControl = disk_with_drafts()

fn last_bytes(source: Source) -> Text {
  var window = Window()
  window.load(source, Span { start: source.size - 2, end: source.size + 100 })
  window.bytes(Span { start: source.size - 2, end: source.size }).utf8_lossy()
}

fn both_ends(first: Path, second: Path) -> Text? {
  try_in_place(first, second, (left, right) => last_bytes(left) + last_bytes(right))
}

test "only long files are read in place" {
  expect both_ends("long", "other") == "aabb"
  expect both_ends("long", "short") is none
  expect both_ends("short", "long") is none
  expect both_ends("long", "missing") is none
}

test "there's no answer from a file that changes meanwhile" {
  changed: Path = if each(true, false) { "long" } else { "other" }
  size = each(10, min_file_size + 10)
  answer = try_in_place("long", "other", (left, right) => {
    io.open_to_write(changed).resize(size)
    last_bytes(left) + last_bytes(right)
  })

  expect answer is none
}
