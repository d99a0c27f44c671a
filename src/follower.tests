import system { FakeDisk }

with Fs, Disk, FileInfo, FileControl = FakeDisk.new()

const path: Path = "views.log"

fn following(contents: Str) -> Follower {
  io.save(path, contents)
  Follower.open(path)
}

fn Follower.new_lines(edit self) -> List<Text> {
  var lines = List<Text>()
  while @read_chunk(line => lines.push((line?.bytes else "too long").utf8_lossy())) {}
  lines
}

test "half a line waits for the rest" {
  var follower = following("one\r\ntw")
  expect follower.new_lines() == ["one"] and follower.new_lines() == []

  io.open_to_write(path).add("o\nthree\n")
  expect not follower.is_rewritten()
  expect follower.new_lines() == ["two", "three"]
}

test "a line that's too long is reported once, and reading goes on" {
  longest = "x".repeat(max_line_bytes - 1)
  var follower = following("{longest}\n{longest}x\n{longest.repeat(9)}\nlast\n")
  expect follower.new_lines() == [longest, "too long", "too long", "last"]
}

test "a file that's cut short or rewritten in place is noticed" {
  var follower = following("one\ntwo\n")
  _ = follower.new_lines()
  file = io.open_to_write(path)
  file.resize(0)
  file.add(each("", "one\n", "six\nten\n", "three\nfour\nfive\n"))
  expect follower.new_lines() == [] and follower.is_rewritten()
}

test "it can go back to any line" {
  var follower = following("one\r\n{"x".repeat(max_line_bytes * 3)}\ntwo\nsix\nte")
  var offsets = List<Size>()
  while follower.read_chunk(line => if line is some(read) { offsets.push(read.offset) }) {}

  follower.rewind(offsets[1])
  var again = List<Size?>()
  while follower.read_chunk(line => again.push(line?.offset)) {}
  expect again == [offsets[1], offsets[2]]

  follower.rewind(offsets[1])
  expect follower.new_lines() == ["two", "six"] and not follower.is_rewritten()
}

test "going back doesn't hide a change to the last bytes that had been read" {
  var follower = following("one\ntwo\nsix\n")
  _ = follower.new_lines()
  for offset in [4, 0] { follower.rewind(offset) }
  expect not follower.is_rewritten()

  file = io.open_to_write(path)
  file.resize(8)
  file.add(each("", "ten\n", "seven\n"))
  expect follower.is_rewritten()
}

test "it can't go back to a line that's gone" {
  var follower = following("one\ntwo\n")
  _ = follower.new_lines()
  io.open_to_write(path).resize(2)
  expect follower.rewind(4) fails io.Error { reason: :changed, .. }
  expect follower.is_rewritten()
}

test "a sealed file ends where it did, even after going back" {
  var follower = following("one\ntw")
  expect follower.seal() == 6 and not follower.is_at_sealed_end()
  io.open_to_write(path).add("o\nthree\n")
  for _ in 0..2 {
    expect follower.new_lines() == ["one"] and follower.is_at_sealed_end()
    expect follower.drop_unfinished_line() and not follower.is_rewritten()
    follower.rewind(0)
  }
}

test "a sealed file that's cut short is noticed, even before it's read" {
  var follower = following("one\ntwo\n")
  _ = follower.seal()
  io.open_to_write(path).resize(4)
  expect follower.is_rewritten()
}

test "an unfinished line of any length is reported once" {
  size = each(0, 1, max_line_bytes - 1, max_line_bytes, max_line_bytes + 1, max_line_bytes * 9)
  var follower = following("one\n" + "x".repeat(size))
  too_long = follower.new_lines().size - 1
  expect too_long + (if follower.drop_unfinished_line() { 1 } else { 0 }) == min(size, 1)
}

test "a line of any length is only whole once its line break arrives" {
  follower = following("x".repeat(each(0, 1, max_line_bytes * 9)))
  expect not follower.has_whole_line()
  io.open_to_write(path).add("\n")
  expect follower.has_whole_line()
}

test "a folder can't be followed" {
  io.make_folders(path)
  expect Follower.open(path) fails io.Error { reason: :is_folder, .. }
}

test "it doesn't matter how the writes are split" (writes: List<List<Bool>>) {
  var follower = following(""), written = "", lines = List<Text>()
  for write in writes {
    text = write.map(is_end => if is_end { "\n" } else { "x" }).join("")
    io.open_to_write(path).add(text)
    written.add(text)
    expect not follower.is_rewritten()
    lines.append(follower.new_lines())
  }

  expect lines.map(line => "{line}\n").join("") == written.trim_end_chars("x")
}

type Length = empty | short | most_of_a_chunk | under_the_limit | at_the_limit | over_the_limit

table size_of(length: Length) -> Size {
  :empty           => 0
  :short           => 7
  :most_of_a_chunk => 8000
  :under_the_limit => max_line_bytes - 2
  :at_the_limit    => max_line_bytes - 1
  :over_the_limit  => max_line_bytes
}

type Lines = List<(Length, Bool)> where it.size <= 6

// Each line's offset and size, or none for one that's too long.
fn Follower.new_spans(edit self) -> List<(Size, Size)?> {
  var spans = List<(Size, Size)?>()
  while @read_chunk(line => spans.push(line.map(read => (read.offset, read.bytes.size)))) {}
  spans
}

// The proof of a recount assumes this. The chunks end in other places the second time.
test "going back gives the same lines, at their true offsets" (lines: Lines) {
  var contents = "", expected = List<(Size, Size)?>()
  for (length, has_return) in lines {
    line = "x".repeat(size_of(length)) + if has_return { "\r\n" } else { "\n" }
    expected.push(if line.size > max_line_bytes { none } else { (contents.size, size_of(length)) })
    contents.add(line)
  }

  var follower = following(contents)
  expect follower.new_spans() == expected
  for at, span in expected {
    (offset, _) = span else continue
    follower.rewind(offset)
    expect follower.new_spans() == expected[at..] and not follower.is_rewritten()
  }
}
