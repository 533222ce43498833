// Saves a model to the file at `--out`.
import cli
import file_changes { Writer }
import io
import /src/archive { Buffer, Sink }
import /src/model { Draft }
import ./refusal { Refusal }
import ./texts { read_texts }

const sync_bytes = 4 << 20

// Whether saving here would cost nothing but an older model. Any other file may be someone's only
// copy of a text, even of the one that's being piped in.
fn is_safe_to_replace(out: Path) -> Bool {
  stat = io.stat(out) else return true
  if stat.kind != :file or stat.size == 0 { return true }
  model.starts_as_model(io.open(out).read_exact(0, archive.header.size) else [])
}

pub fn learn(texts: [cli.FileOrDash], out: Path) {
  draft = read_texts(texts, io.stat(out))

  // This comes after the reading, since the pipeline that gave the text may have saved it there.
  if not is_safe_to_replace(out) {
    fail Refusal { message: "{out.display()}: it isn't a sermon model, so it won't be overwritten" }
  }

  // A link such as /dev/stdout leads to a file that's open already, and can't be replaced.
  is_link = io.stat_no_follow(out)?.kind == :link
  match io.stat(out) {
    some(target) if target.kind != :file => {
      io.save_or_print(out, add => add(draft.save(Buffer {}).file))
    }
    some(target) if is_link and target.size == 0 => fill(out, draft.save(Buffer {}).file)
    some(_) if is_link and is_standard_stream(out) => fail not_empty(out)
    else => replace_whole(out, draft) catch e {
      if is_link and e.reason is :invalid { fail not_empty(out) }  // as for /dev/fd/3
      fail e
    }
  }
}

fn is_standard_stream(out: Path) -> Bool {
  io.is_same_file(out, "/dev/stdout") or io.is_same_file(out, "/dev/stderr")
}

// Whether a message would be written into the model that's there, as after `>> MODEL 2>&1`.
pub fn would_message_spoil(out: Path) -> Bool {
  io.is_same_file(out, "/dev/stderr")
    and (io.stat(out)?.size else 0) > 0
    and is_safe_to_replace(out)
}

fn not_empty(out: Path) -> Refusal {
  Refusal { message: "{out.display()}: it isn't empty, and can't be replaced or appended to" }
}

fn replace_whole(out: Path, draft: Draft) {
  file_changes.save_by_writer(out, (edit writer) => {
    Syncing { writer: used, .. } = draft.save(Syncing { writer: writer.take() })
    writer = used
  })
}

// Saves to an empty file, which may have to be written in place. It's left empty unless it ends up
// with just these bytes.
fn fill(out: Path, bytes: [u8]) {
  // Whoever opened it for us may have rights that we lack.
  file = io.open_to_write(out, create: false) catch io.Error { reason: :denied, .. } {
    return io.save_or_print(out, add => add(bytes))
  }

  // Two saves mustn't both find it empty. A lock that's held for long is only the caller's.
  file.lock(wait: 1s) catch io.Error { reason: :busy | :unsupported, .. } {}
  if file.size() > 0 { fail not_empty(out) }

  {
    io.save_or_print(out, add => add(bytes))

    // If it was replaced after all, this handle's file is still empty.
    if file.size() != 0 and file.size() != bytes.size {
      fail Refusal { message: "{out.display()}: something else has written to it" }
    }
  } catch failure {
    file.resize(0)
    fail failure
  }
}

// The file has to be synced before it's put in place. Starting on that early lets the disk work
// while the other cores sort.
type Syncing { writer: Writer, synced: Int = 0, accepted: ProofOnly<List<u8>> = proof_only([]) }

Syncing is Sink {
  spec fn written(self) -> [u8] { @accepted }

  fn add(edit self, more: [u8]) fails io.Error {
    claim if succeeds {
      Writer.add.calls.size == 1 and any Writer.add(_, bytes) returned _ { bytes == more }
    }

    @writer.add(more)
    if @writer.position() - @synced >= sync_bytes {
      @writer.sync()
      @synced = @writer.position()
    }

    @accepted = proof_only(@accepted + more)
  }
}
