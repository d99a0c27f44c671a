// Reads a file's lines as it grows, and notices if it's cut short or rewritten.
import io
import streams { LineReader }

// Memory is meant to be fixed, so a line with no end mustn't be kept.
const max_line_bytes = 64 << 10

const checked_bytes = 256

// `offset` is where the line begins in the file.
pub data Line { offset: Size, bytes: [u8] }

pub type Follower {
  file: io.File,
  lines: LineReader = LineReader.new(max_line_bytes),
  // Where `lines` began to read.
  lines_start: Size = 0,
  // How far the file has been read.
  pub readonly offset: Size = 0,
  // The bytes just before `offset`. A file that was rewritten in place is unlikely to have them.
  last_bytes: List<u8> = [],
  // The same, for the furthest that it had read before a rewind.
  furthest_offset: Size = 0,
  furthest_bytes: List<u8> = [],
  // Once it's sealed, nothing from here on is read.
  end: Size? = none,
}

pub fn Follower.open(path: Path) -> Follower {
  file = io.open(path)
  kind = file.stat().kind
  if kind is not :file {
    fail file.error(if kind is :folder { :is_folder } else { :not_file })
  }

  Follower { file }
}

pub fn Follower.is_of(self, file: io.Stat) -> Bool { file.is_same_file(@file.stat()) }

// Whether the file no longer starts with what was read, or has lost its sealed end.
pub fn Follower.is_rewritten(self) -> Bool {
  if @end is some(end) and @file.size() < end { return true }
  if @offset < @furthest_offset and not @has_before(@furthest_offset, @furthest_bytes) {
    return true
  }

  not @has_before(@offset, @last_bytes)
}

fn Follower.has_before(self, offset: Size, bytes: [u8]) -> Bool {
  @file.read_exact(offset - bytes.size, bytes.size) is some(found) and found == bytes
}

pub fn Follower.file_size(self) -> Size { @file.size() }

pub fn Follower.has_whole_line(self) -> Bool {
  var at: Size = 0
  while @file.next_at(edit at) is some(chunk) {
    if chunk.has('\n') { return true }
  }

  false
}

// Makes the file end where it does now, whatever is added to it later. Returns that size.
pub fn Follower.seal(edit self) -> Size {
  // If it has just been cut short, what was read still has to keep its offsets.
  end = max(@file.size(), max(@offset, @furthest_offset))
  @end = end
  end
}

pub fn Follower.is_at_sealed_end(self) -> Bool { @offset == @end }

// Gives up on a line that's unfinished. Returns true if there was one that hasn't been reported.
pub fn Follower.drop_unfinished_line(edit self) -> Bool {
  var lines = replace(edit @lines, LineReader.new(max_line_bytes)), nothing = List<u8>()
  lines.next_from_buffer(edit nothing, true) catch streams.LineTooLong(_) { true }
}

// Goes back to the start of a line that was read before.
pub fn Follower.rewind(edit self, offset: Size) {
  if @offset > @furthest_offset { (@furthest_offset, @furthest_bytes) = (@offset, @last_bytes) }
  size = min(offset, checked_bytes)
  @last_bytes = @file.read_exact(offset - size, size) else fail @file.error(:changed)
  @lines = LineReader.new(max_line_bytes)
  @lines_start = offset
  @offset = offset
}

// Reads one more chunk, and passes on each line that it completes, or none for one that's too long.
// An unfinished line is kept until its end arrives. Returns false if the file has no more to add.
pub fn Follower.read_chunk(edit self, on_line: fn(Line?)) -> Bool {
  // The chunk overlaps the last one, in case the file has been rewritten since `is_rewritten`.
  overlap = @last_bytes.size
  var chunk = List<u8>()
  _ = @file.read_more(@offset - overlap, edit chunk)
  if @end is some(end) { chunk.truncate(overlap + end - @offset) }
  if chunk.size <= overlap or not chunk.starts_with(@last_bytes) { return false }

  @last_bytes = chunk.last_items(checked_bytes)
  chunk.remove_range(0, overlap)
  @offset += chunk.size
  loop {
    has_line = @lines.next_from_buffer(edit chunk, false) catch streams.LineTooLong(_) {
      on_line(none)
      continue
    }

    if not has_line { return true }
    offset = @lines_start + @lines.at - @lines.line_with_ending().size
    on_line(Line { offset, bytes: @lines.line() })
  }
}
