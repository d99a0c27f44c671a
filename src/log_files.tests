import system { FakeDisk }

with Fs, Disk, FileInfo, FileControl = FakeDisk.new()

const path: Path = "views.log"

fn following(contents: Str, is_rotated: Bool = true) -> LogFiles {
  io.save(path, contents)
  LogFiles.open(path, is_rotated)
}

// Gives the name to a new file, and returns the old one, which is deleted but can still be written.
fn rotate(contents: Str) -> io.File {
  old_file = io.open_to_write(path)
  io.save(path, contents)
  old_file
}

// Each line comes after its offset.
fn LogFiles.new_lines(edit self) -> List<Text> {
  expect not @is_replaced(@offset())
  @follow_rotation()
  var lines = List<Text>()
  while @read_chunk(line => lines.push(match line {
    some(Line { offset, bytes }) => "{offset} {bytes.utf8_lossy()}"
    none => "skipped"
  })) {}

  lines
}

test "a renamed file is followed until a new one takes its name" {
  var log = following("one\n", is_rotated: false)
  io.rename(path, "old.log")
  expect log.new_lines() == ["0 one"]

  io.save(path, "one\n")
  expect log.is_replaced(log.offset())
}

test "a rotated file is followed until the new one has a whole line, and never after" {
  var log = following("one\n")
  old_file = rotate("si")
  old_file.add("two\n")
  expect log.new_lines() == ["0 one", "4 two"]

  old_file.add("ten\nel")
  io.open_to_write(path).add("x\n")
  expect log.new_lines() == ["8 ten", "skipped", "14 six"]

  old_file.add("even\n")
  expect log.new_lines() == [] and log.size() == 18
  log.rewind(4)
  expect log.new_lines() == ["4 two", "8 ten", "skipped", "14 six"]
}

test "a file that loses the name before it has a line is still read in its turn" {
  var log = following("one\n")
  _ = rotate("")
  expect log.new_lines() == ["0 one"]
  second = rotate("")
  expect log.new_lines() == []

  second.add("two\n")
  io.open_to_write(path).add("six\n")
  expect log.new_lines() == ["4 two", "8 six"]
}

test "an old file that's changed only matters to a reading that needs it" {
  var log = following("one\ntwo\n")
  old_file = rotate("six\n")
  expect log.new_lines() == ["0 one", "4 two", "8 six"]

  old_file.resize(4)
  old_file.add(each("", "ten\n", "seven\n"))
  expect log.is_replaced(4) and not log.is_replaced(8)
}

test "a later file that's changed is noticed while an earlier one is read again" {
  var log = following("one\n")
  _ = rotate("two\n")
  _ = log.new_lines()
  log.rewind(0)
  io.open_to_write(path).resize(0)
  expect log.is_replaced(log.offset())
}

test "a file that gets its name back is never read twice" {
  var log = following("one\n")
  io.rename(path, "old.log")
  new_contents = each("", "two\n")
  io.save(path, new_contents)
  _ = log.new_lines()

  io.rename("old.log", path)
  expect if new_contents.is_empty() { log.new_lines() == [] } else { log.is_replaced(log.offset()) }
}

test "empty and forgotten files are closed" {
  var log = following("one\n")
  for contents in ["", "", "two\n", "six\n"] {
    _ = rotate(contents)
    _ = log.new_lines()
  }

  for (offset, open_files) in [(3, 3), (4, 2), (8, 1)] {
    log.forget_before(offset)
    expect Fs.open_count() == open_files
  }

  log.rewind(8)
  expect log.new_lines() == ["8 six"]
}
