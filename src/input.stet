// Splits a file or standard input into lines, and watches it for overwrites.
import io
import ./overwrites { Watch }

// There's no file if standard input is a stream, and no watch unless the file can be read twice.
pub type Input { reader: io.Reader, file: io.File?, watch: Watch? }

// Opens a file, or standard input if there's no path.
pub fn Input.open(path: Path?) -> Input {
  opened = if path is some(named) { io.open(named) } else { io.open_stdin() }
  file = take opened else return Input { reader: io.stdin(), file: none, watch: none }
  watch = overwrites.watch(file)
  Input { reader: file.reader(), file, watch }
}

pub fn Input.name(self) -> Str { @reader.name }

// The bytes that have been read, but not yet skipped.
pub fn Input.buffered(self) -> [u8] { @reader.buffered() }

pub fn Input.skip(edit self, size: Size) { @reader.skip(size) }

// Buffers the next line, and returns its size with its ending, or none at the input's end.
// io.Reader.each_line drops the endings, so it can't show whether the last line had one.
pub fn Input.buffer_line(edit self) -> Size? {
  // It's just one line, and has its LF unless the input ended first.
  claim if succeeds and result is some(size) {
    0 < size <= @buffered().size
      and not @buffered()[..size - 1].has('\n')
      and (@buffered()[size - 1] == '\n'
        or last io.Reader.fill(_, wanted) returned got and got == size and got < wanted)
  }

  var searched: Size = 0
  while @fill(searched + 1) > searched {
    invariant searched <= @buffered().size and not @buffered()[..searched].has('\n')

    if @buffered()[searched..].find('\n') is some(at) { return searched + at + 1 }
    searched = @buffered().size
  }

  if searched > 0 { searched } else { none }
}

// Reads until `wanted` bytes are buffered or the input ends, and returns how many are. Nothing else
// reads, so the watch sees every byte. A checksum is also much faster by the buffer than by the
// line.
fn Input.fill(edit self, wanted: Int) -> Int {
  had = @buffered().size
  got = @reader.fill(wanted)
  if got > had and edit @watch is some(watch) { watch.add(@reader.buffered()[had..]) }
  got
}

// Fails if the input is a file that no longer has the bytes that were read from it.
pub fn Input.check_not_overwritten(self) {
  if @file is some(file) and @watch is some(watch) { watch.check(file) }
}
