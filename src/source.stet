// What a text or a model is read from. The same code reads a file on disk and one in memory.
import io

// A file that can be read at any offset, by several cores at once.
pub trait Source {
  // What it holds, unless another program could change that.
  spec contents(self) -> [u8]?

  size(self) -> Size
    claim if @contents() is some(file) { result == file.size }

  read(self, at: Size, edit into: [u8]) fails io.Error
    claim if @contents() is some(file) and at + into.size <= file.size {
      succeeds and appears_at(file, into, at)
    }
}

pub data InMemory { file: [u8] }

pub InMemory is Source {
  spec fn contents(self) -> [u8]? { @file }
  fn size(self) -> Size { @file.size }
  fn read(self, at: Size, edit into: [u8]) fails io.Error {
    into.copy_from(@file.slice(at, at + into.size)
      else fail io.Error { path: "", reason: :changed })
  }
}
