// Loads a saved model.
import cli
import cores
import io
import /src/archive
import /src/intake { least_parallel_bytes }
import /src/model { Image, Problem }
import ./on_disk { OnDisk }
import ./refusal { Refusal }

pub fn load(file: cli.File) -> Image {
  {
    load_large(file.path()) else model.load(io.read(file.path()))
  } catch Problem(problem) {
    fail Refusal { message: "{file.text()}: {problem.message}" }
  }
}

// Reads a model on every core. Returns none unless it's a large file in the current format.
fn load_large(path: Path) -> Image? {
  stat = try io.stat(path)
  if stat.kind != :file or stat.size < least_parallel_bytes { return none }
  cores.use_huge_pages()
  file = io.open(path)
  if file.read_exact(0, archive.header.size) != archive.header.bytes.list() { return none }

  read_model(file)
}

fn read_model(file: io.File) -> Image {
  claim never panics

  model.read(OnDisk { file, file_size: file.size() }, cores.count())
}
