// Decides all that happens to the file at `--out`. It ends up with just the new model, or else the
// save fails and leaves it as it was.
import cli
import file_changes { Writer }
import io
import /src/archive { Buffer, Sink }
import /src/model { Draft }
import ./refusal { Refusal }
import ./texts { read_texts }

const sync_bytes = 4 << 20

// A failure that has no message, since printing one would spoil the model at `--out`.
pub data Unreported {}

pub fn learn(texts: [cli.FileOrDash], out: Path) {
  save(read_texts(texts, io.stat(out)), out) catch failure {
    // After `>> MODEL 2>&1`, a message would be added to the model.
    if (is_model_on_stderr(out) catch _ { false }) { fail Unreported {} }
    fail failure
  }
}

fn is_model_on_stderr(out: Path) -> Bool {
  io.is_same_file(out, "/dev/stderr") and target_at(out) == :model
}

// What a path leads to. A stream is anything but a regular file, such as a pipe or a terminal.
type Target = missing | stream | empty | model | other

fn target_at(out: Path) -> Target {
  stat = io.stat(out) else return :missing
  if stat.kind != :file { return :stream }
  if stat.size == 0 { return :empty }
  start = io.open(out).read_exact(0, archive.header.size) else []
  if model.starts_as_model(start) { :model } else { :other }
}

// The target is looked at only now, since the pipeline that gave the text may have saved it there.
fn save(draft: Draft, out: Path) {
  target = target_at(out)

  // A link such as /dev/stdout leads to a file that's open already, and can't be replaced.
  may_be_open = io.stat_no_follow(out)?.kind == :link
  match target {
    // It may be someone's only copy of a text, even of the one that was piped in.
    :other => fail refusal(out, "it isn't a sermon model, so it won't be overwritten")
    :stream => send(out, draft.save(Buffer {}).file)
    :empty if may_be_open => fill(out, draft.save(Buffer {}).file)
    :missing | :model if may_be_open => replace_unless_open(out, draft)
    :missing | :model | :empty => replace_whole(out, draft)
  }
}

fn refusal(out: Path, reason: Str) -> Refusal { Refusal { message: "{out.display()}: {reason}" } }

const not_empty = "it isn't empty, and can't be replaced or appended to"

// The limits only let us compare the link with the standard streams. Any other descriptor, such as
// /dev/fd/3, shows itself when std finds it invalid to replace, before anything is written.
fn replace_unless_open(link: Path, draft: Draft) {
  if io.is_same_file(link, "/dev/stdout") or io.is_same_file(link, "/dev/stderr") {
    fail refusal(link, not_empty)
  }

  replace_whole(link, draft) catch io.Error { reason: :invalid, .. } {
    fail refusal(link, not_empty)
  }
}

// Writes a stream in order. std still replaces a regular file whole, where it can.
fn send(out: Path, bytes: [u8]) { io.save_or_print(out, add => add(bytes)) }

fn replace_whole(out: Path, draft: Draft) {
  file_changes.save_by_writer(out, (edit writer) => {
    Syncing { writer: used, .. } = draft.save(Syncing { writer: writer.take() })
    writer = used
  })
}

// Saves to an empty file, which may have to be written in place. It's left empty unless it ends up
// with just these bytes.
fn fill(out: Path, bytes: [u8]) {
  // Whoever opened it for us may have rights that we lack.
  file = io.open_to_write(out, create: false) catch io.Error { reason: :denied, .. } {
    return send(out, bytes)
  }

  // Two saves mustn't both find it empty. A lock that's held for long is only the caller's.
  file.lock(wait: 1s) catch io.Error { reason: :busy | :unsupported, .. } {}
  if file.size() > 0 { fail refusal(out, not_empty) }

  {
    send(out, bytes)

    // If it was replaced after all, this handle's file is still empty.
    if file.size() != 0 and file.size() != bytes.size {
      fail refusal(out, "something else has written to it")
    }
  } catch failure {
    file.resize(0)
    fail failure
  }
}

// The file has to be synced before it's put in place. Starting on that early lets the disk work
// while the other cores sort.
type Syncing { writer: Writer, synced: Int = 0, accepted: ProofOnly<List<u8>> = proof_only([]) }

Syncing is Sink {
  spec fn written(self) -> [u8] { @accepted }

  fn add(edit self, more: [u8]) fails io.Error {
    claim if succeeds {
      Writer.add.calls.size == 1 and any Writer.add(_, bytes) returned _ { bytes == more }
    }

    @writer.add(more)
    if @writer.position() - @synced >= sync_bytes {
      @writer.sync()
      @synced = @writer.position()
    }

    @accepted = proof_only(@accepted + more)
  }
}
