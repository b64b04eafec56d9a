// Notices that a file was overwritten while it was being read. Its size and time can't tell, since
// adding to it changes those too, and an overwrite may keep both. So what was read is read again.
import crc
import io

const sample_size = 4096

// Stands for the bytes that were read from one stretch of a file.
data Fingerprint { start: Size, size: Size = 0, checksum: u64 = 0 }

// What a file had at each end when the watch began, and all that has been read from it since.
pub type Watch { head: Fingerprint, tail: Fingerprint, seen: Fingerprint }

// Returns none for a pipe or a device, which can't be read twice.
//
// Call this before making the file's reader, which stops at the size that the file has then. If a
// longer export came just after that, its start would pass for a file that was added to. Having
// read both ends first tells the two apart.
pub fn watch(file: io.File) -> Watch? {
  stat = file.stat()
  if stat.kind != :file { return none }
  head = fingerprint(file, 0, sample_size)
  tail = fingerprint(file, max(stat.size - sample_size, 0), sample_size)
  Watch { head, tail, seen: Fingerprint { start: 0 } }
}

// Takes the next bytes that were read, in order from the file's start.
pub fn Watch.add(edit self, bytes: [u8]) { @seen.add(bytes) }

// Fails unless the file still has the bytes that were read.
pub fn Watch.check(self, file: io.File) {
  for before in [@head, @tail, @seen] {
    if fingerprint(file, before.start, before.size) != before { fail file.error(:changed) }
  }
}

fn fingerprint(file: io.File, start: Size, max_bytes: Size) -> Fingerprint {
  var found = Fingerprint { start }
  file.read_with(at: start, max_bytes: max_bytes, chunk => found.add(chunk))
  found
}

fn Fingerprint.add(edit self, bytes: [u8]) {
  @size += bytes.size
  @checksum = crc.crc64(@checksum, bytes)
}
