// A file that's read a piece at a time, so it's never all in memory.
import io
import /src/source { Source }

internal data OnDisk { file: read io.File, file_size: Size }

pub OnDisk is Source {
  spec fn contents(self) -> [u8]? { none }
  fn size(self) -> Size { @file_size }
  fn read(self, at: Size, edit into: [u8]) { read_fully(@file, at, edit into) }
}

fn read_fully(file: io.File, at: Int, edit into: [u8]) {
  // So as long as it doesn't change, a file is read just as it would be from memory.
  claim never uses files except [files.read]
  claim every contents: List<u8> {
    if succeeds and into.size > 0 and io.holds(file.name, contents) {
      appears_at(contents, into, at)
    }
  }

  if file.read_at(at, edit into) < into.size { fail file.error(:changed) }
}
