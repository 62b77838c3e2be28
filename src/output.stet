// Writes a map to where the user asked for it.
import file_changes { Writer }
import file_details
import io
import parallel
import ./adler { Adler }
import ./picture { Picture }
import ./png { Piece }

// How many bands may be begun and not yet written.
const bands_ahead = 8

data Band { map: Picture, number: Int }

// No band needs anything from another, so they use no slots.
Band is parallel.Step {
  Value = Piece
  Work = ()
  fn reads(self, _stage: Size, _slot: Size, _earlier: [Piece?]) -> Size? { none }
  fn writes(self, _slot: Size) -> Bool { false }

  // One large step makes the threads keep little free memory, which saves a third of the program's.
  // If all were large, cores would stand idle while a finished band waited to be written.
  fn is_large(self) -> Bool { @number == 0 }

  fn run(take self, _stage: Size, take _work: ()?, take _inputs: List<Piece?>) -> (Piece, ()?) {
    piece = png.piece(@map.size, @number, (top, bottom, stride, edit out) => {
      @map.paint_into(top, bottom, stride, edit out)
    })

    (piece, none)
  }
}

// Writes each band as soon as it's ready, while the other cores go on with the next ones.
fn write_as_painted(map: Picture, edit file: Writer) {
  file.add(png.file_start(map.size))
  var slots = List<List<Piece>>()
  (_, checksum, _) = parallel.run_ahead(
    next: (number, _) => if number < png.band_count(map.size) { some(number) } else { none },
    planner: (),
    plan: (_, number) => ((), [Band { map, number }]),
    edit slots,
    parallel.Limits { items: bands_ahead },
    total: Adler {},
    add: (checksum, piece) => {
      file.add(piece.chunk)
      checksum.followed_by(piece.checksum)
    },
  )

  file.add(png.file_end(checksum))
}

// If that can't be told, the save will meet the same trouble, and report it.
fn is_plain_or_new(path: Path) -> Bool {
  found = file_details.metadata(path, follow: false) catch _ { return false }
  found is none or found?.kind == :file
}

// Only a plain file can be written while cores are painting, as nothing may wait then. Anything
// else, such as a pipe, is left to `save_or_print`, and so is a file whose save can't start. That
// writes in batches, or says why it can't.
pub fn write(map: Picture, to: Path?) {
  var has_started = false
  if to is some(path) and is_plain_or_new(path) {
    file_changes.save_by_writer(path, (edit file) => {
      has_started = true
      write_as_painted(map, edit file)
    }) catch e {
      if has_started { fail e }
    }
  }

  if has_started { return }
  io.save_or_print(to, add => {
    png.write(
      map.size,
      (top, bottom, stride, edit out) => map.paint_into(top, bottom, stride, edit out),
      add,
    )
  })
}

type TrialOver {}

// A name such as /dev/fd/7 leads to whichever file has that number, so if the user left it closed,
// it could come to mean the other output. So call this on both before either is opened.
pub fn check(to: Path?) {
  path = to else return
  if is_closed(path) { fail io.error(path, :closed) }

  // What's there already isn't tried, as that would end a named pipe for its reader.
  found = io.stat(path) catch _ { return }
  if found is not none { return }
  io.save_with(path, _ => fail TrialOver {}) catch e {
    match e {
      TrialOver(_) => {}
      // A save calls a name that's missing from /dev invalid.
      io.Error { reason: :invalid, .. } => fail io.error(path, :missing)
      io.Error { reason, .. } => fail io.error(path, reason)
    }
  }
}

// Whether it's a descriptor that the user left closed, and that the runtime has taken for itself.
// Those aren't any kind of file.
fn is_closed(path: Path) -> Bool {
  (io.stat(path)?.kind == :unknown) catch _ { false }
}

// Whether two outputs lead to one file, which needn't exist yet. With no path, it's wherever
// standard output goes. If that can't be told of a path, its save will report any trouble.
pub fn is_same_place(first: Path?, second: Path?) -> Bool {
  if first is none and second is none { return true }

  (a, b) = (first else "/dev/stdout", second else "/dev/stdout")
  if is_closed(a) or is_closed(b) { return false }
  (io.is_same_file(a, b) or is_same_name(a, b)) catch _ { false }
}

// A save follows a link even if there's nothing at its end.
fn is_same_name(first: Path, second: Path) -> Bool {
  (a, b) = (file_details.resolve_link(first), file_details.resolve_link(second))
  io.is_within(a, b) and io.is_within(b, a)
}
