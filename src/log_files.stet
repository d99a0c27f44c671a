// Reads the files that have had the log's name, one after another, as if they were one.
//
// An offset here counts from the start of the first file. Unless the log is rotated, that's the
// only one.
import io
import ./follower { Follower, Line }

type Part { start: Size, follower: Follower }

pub type LogFiles {
  pub readonly path: Path,
  // Whether a file that takes the name carries on from the one before.
  pub readonly is_rotated: Bool,
  // The oldest comes first, and all but the last are sealed. They're kept open for a recount, since
  // they may be renamed or deleted.
  parts: List<Part>,
  // The position of the part that's being read.
  current: Size = 0,
  // The files that have taken the name since, but have no whole line yet.
  waiting: List<Follower> = [],
}

pub fn LogFiles.open(path: Path, is_rotated: Bool) -> LogFiles {
  LogFiles { path, is_rotated, parts: [Part { start: 0, follower: Follower.open(path) }] }
}

// How far the log has been read.
pub fn LogFiles.offset(self) -> Size { @parts[@current].start + @parts[@current].follower.offset }

pub fn LogFiles.size(self) -> Size {
  last = @parts[@parts.size - 1]
  last.start + last.follower.file_size()
}

fn LogFiles.position_of(self, offset: Size) -> Size {
  @parts.partition_point(part => part.start <= offset) - 1
}

// Whether reading on from `offset` could repeat or leave out lines. If nothing has the name, as in
// the middle of a rotation, the open files are still the ones to follow.
pub fn LogFiles.is_replaced(self, offset: Size) -> Bool {
  if @parts[@position_of(offset)..].any(part => part.follower.is_rewritten()) { return true }
  named = io.stat(@path) else return false
  match @parts.find_last_where(part => part.follower.is_of(named)) {
    some(at) => at < @parts.size - 1  // An old file has got the name back.
    none => not @is_rotated
  }
}

// Opens a file that has taken the name, and makes it the last part once it has a whole line. Its
// name may not last, so this can't wait for a backlog or a recount to end.
pub fn LogFiles.follow_rotation(edit self) {
  if not @is_rotated { return }
  if io.stat(@path) is some(named) and not @has_open(named) { @waiting.push(Follower.open(@path)) }

  newest = @waiting.find_last_where(follower => follower.has_whole_line()) else return
  for _ in 0..=newest {
    if @waiting[0].file_size() == 0 {
      _ = @waiting.remove(0)
    } else {
      edit last = @parts[@parts.size - 1]
      start = last.start + last.follower.seal()
      @parts.push(Part { start, follower: @waiting.remove(0) })
    }
  }
}

fn LogFiles.has_open(self, file: io.Stat) -> Bool {
  @waiting.any(follower => follower.is_of(file))
    or @parts.find_last_where(part => part.follower.is_of(file)) is not none
}

// Goes back to the start of a line that was read before.
pub fn LogFiles.rewind(edit self, offset: Size) {
  @current = @position_of(offset)
  for edit part in @parts[@current..] { part.follower.rewind(max(offset - part.start, 0)) }
}

// Reads one more chunk, and passes on each line that it completes, or none for one that's too long
// or will never be finished. Returns false if the log has no more to add.
pub fn LogFiles.read_chunk(edit self, on_line: fn(Line?)) -> Bool {
  start = @parts[@current].start
  edit follower = @parts[@current].follower
  if not follower.is_at_sealed_end() {
    return follower.read_chunk(line => on_line(line.map(read => Line {
      ..read,
      offset: start + read.offset,
    })))
  }

  if follower.drop_unfinished_line() { on_line(none) }
  @current += 1
  true
}

// Closes the files that end by `offset`, which mustn't be gone back to.
pub fn LogFiles.forget_before(edit self, offset: Size) {
  count = min(@position_of(offset), @current)
  @parts.remove_range(0, count)
  @current -= count
}
