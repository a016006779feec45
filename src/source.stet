// A draft's text, which can be read in any order.
//
// A long file is never held whole. Reading a part of it again is quicker than filling that much
// fresh memory.
import io
import ./keys { Padded, stride }

// Where some text is, in bytes.
pub data Span { start: Size, end: Size } where start <= end

pub fn Span.size(self) -> Size { @end - @start }

// Returns where a span of some text is, if that text comes after this many bytes.
pub fn Span.after(self, offset: Size) -> Span {
  Span { start: offset + @start, end: offset + @end }
}

type Store = text(Str) | file(read io.File)

pub type Source { store: Store, pub readonly size: Size }
  claim if @store is :text(text) { @size == text.size }

// Whether these are the source's bytes. For a file, every read so far has to have agreed with them.
pub spec fn Source.holds(self, contents: [u8]) -> Bool {
  @size == contents.size and match @store {
    :text(text) => text.bytes == contents
    :file(file) => io.holds(file.name, contents)
  }
}

pub fn Source.of(text: Str) -> Source { Source { store: :text(text), size: text.size } }

// A shorter file is as quick to read whole, and may be one whose size means nothing, as in /sys.
const min_file_size = 128 * 1024

// Calls `work` on two files that stay on the disk. Returns none unless both are long regular files
// and nothing goes wrong. The caller then reads them whole, which is also how a failure is
// reported, so that one can't come from a file that was changing.
pub fn try_in_place<E>(
  first: Path,
  second: Path,
  work: fn(Source, Source) -> Text fails E,
) -> Text? {
  {
    if not (is_long_file(first) and is_long_file(second)) { return none }
    (first_file, second_file) = (io.open(first), io.open(second))
    first_file.fail_if_changed(() => second_file.fail_if_changed(() => {
      work(Source.in_file(first_file), Source.in_file(second_file))
    }))
  } catch _ {
    none
  }
}

fn is_long_file(path: Path) -> Bool {
  io.stat(path) is some(stat) and stat.kind is :file and stat.size >= min_file_size
}

fn Source.in_file(file: io.File) -> Source { Source { store: :file(file), size: file.size() } }

// The file wasn't UTF-8, or it changed while it was being read.
pub data Unreadable {}

// Bytes that were read from a source, with padding after them.
pub type Window { start: Size = 0, end: Size = 0, buffer: List<u8> = [] }

// Whether the window has this text's bytes, for as far as it reaches.
pub spec fn Window.shows(self, text: [u8]) -> Bool {
  @start == @end
    or (@start < @end <= text.size
      and @end - @start <= @buffer.size
      and @buffer[..@end - @start] == text[@start..@end])
}

pub fn Window.new() -> Window { Window {} }

// Reads as much of the span as the source has, in place of what the window held.
pub fn Window.load(edit self, source: Source, span: Span) {
  claim every contents: List<u8> {
    if succeeds and source.holds(contents) { @shows(contents) }
  }

  (@start, @end) = (span.start, span.start)
  @extend_to(source, span.end)
}

pub fn Window.extend_to(edit self, source: Source, wanted_end: Size) {
  claim never uses files except [files.read]
  claim every contents: List<u8> {
    if succeeds and source.holds(contents) and (old self).shows(contents) { @shows(contents) }
  }

  end = min(wanted_end, source.size)
  if end < @end { return }
  @buffer.grow_to(end - @start + stride, 0)
  edit into = @buffer[@end - @start..end - @start]
  match source.store {
    :text(text) => into.copy_from(text.bytes[@end..end])
    :file(file) => if file.read_at(@end, edit into) < into.size { fail Unreadable {} }
  }

  @end = end
}

pub fn Window.has(self, span: Span) -> Bool { @start <= span.start and span.end <= @end }

pub inline fn Window.padded(self, span: Span) -> Padded {
  require @has(span)
  claim every text: List<u8> {
    if @shows(text) and span.end <= text.size { result.text() == text[span.start..span.end] }
  }

  Padded { bytes: @buffer[span.start - @start..], size: span.size() }
}

pub fn Window.bytes(self, span: Span) -> [u8] {
  require @has(span)
  claim every text: List<u8> {
    if @shows(text) and span.end <= text.size { result == text[span.start..span.end] }
  }

  @buffer[span.start - @start..span.end - @start]
}
