// Writes a map to where the user asked for it.
import file_changes { Writer }
import file_details
import io
import parallel
import system { FsError }
import ./picture { Picture }
import ./png { Piece }

// How many bands may be begun and not yet written.
const bands_ahead = 8

data Band { map: Picture, number: Int }

// No band needs anything from another, so they use no slots.
Band is parallel.Step {
  Value = Piece
  Work = ()
  fn reads(self, _stage: Size, _slot: Size, _earlier: [Piece?]) -> Size? { none }
  fn writes(self, _slot: Size) -> Bool { false }

  // One large step makes the threads keep little free memory, which saves a third of the program's.
  // If all were large, cores would stand idle while a finished band waited to be written.
  fn is_large(self) -> Bool { @number == 0 }

  fn run(take self, _stage: Size, take _work: ()?, take _inputs: List<Piece?>) -> (Piece, ()?) {
    piece = png.piece(@map.size, @number, (top, bottom, stride, edit out) => {
      @map.paint_into(top, bottom, stride, edit out)
    })

    (piece, none)
  }
}

// Writes each band as soon as it's ready, while the other cores go on with the next ones.
fn write_as_painted(map: Picture, edit file: Writer) {
  var assembler = png.Assembler(map.size), slots = List<List<Piece>>()
  _ = parallel.run_ahead(
    next: (number, _) => if number < png.band_count(map.size) { some(number) } else { none },
    planner: (),
    plan: (_, number) => ((), [Band { map, number }]),
    edit slots,
    parallel.Limits { items: bands_ahead },
    total: (),
    add: (_, piece) => assembler.put(piece, bytes => file.add(bytes)),
  )
}

// If that can't be told, the save will meet the same trouble, and report it.
fn is_plain_or_new(path: Path) -> Bool {
  found = file_details.metadata(path, follow: false) catch _ { return false }
  found is none or found?.kind == :file
}

// Only a plain file can be written while cores are painting, as nothing may wait then. Anything
// else, such as a pipe, is left to `save_or_print`, and so is a file whose save can't start. That
// writes in batches, or says why it can't.
pub fn write(map: Picture, to: Path?) {
  var has_started = false
  if to is some(path) and is_plain_or_new(path) {
    file_changes.save_by_writer(path, (edit file) => {
      has_started = true
      write_as_painted(map, edit file)
    }) catch e {
      if has_started { fail e }
    }
  }

  if has_started { return }
  io.save_or_print(to, add => {
    png.write(
      map.size,
      (top, bottom, stride, edit out) => map.paint_into(top, bottom, stride, edit out),
      add,
    )
  })
}

type TrialOver {}

// Call this on both outputs before either is opened, since a name such as /dev/fd/7 that the user
// left closed could come to mean the other one. If a path can't be looked at, its save will say so.
pub fn check(to: Path?) {
  refusal = dead_end(to else "/dev/stdout") catch _ { none }
  if refusal is some(reason) {
    fail io.Error { path: to?.display() else "standard output", reason }
  }

  // Only a new file is tried, as opening and closing a named pipe would end it for its reader.
  path = to else return
  found = io.stat(path) catch _ { return }
  if found is not none { return }

  io.save_with(path, _ => fail TrialOver {}) catch e {
    match e {
      TrialOver(_) => {}
      // A save calls a name that's missing from /dev invalid.
      io.Error { reason: :invalid, .. } => fail io.error(path, :missing)
      io.Error { reason, .. } => fail io.error(path, reason)
    }
  }
}

// Why a name that leads somewhere can't be written after all. The runtime puts /dev/null in the
// place of a closed standard stream, read-only for output and error. It also takes two free
// descriptors for itself, which aren't any kind of file.
fn dead_end(path: Path) -> FsError? {
  match path.display() {
    "/dev/stdout" | "/dev/fd/1" => if is_read_only("/dev/fd/1") { return :closed }
    "/dev/stderr" | "/dev/fd/2" => if is_read_only("/dev/fd/2") { return :closed }
    else => {
      if io.stat(path)?.kind == :unknown { return :closed }

      // The streams' other names are links, and every save to /dev/null by way of a link fails.
      is_link = io.stat_no_follow(path)?.kind == :link
      if is_link and io.is_same_file(path, "/dev/null") { return :not_file }
    }
  }

  none
}

// On Linux, a descriptor's name is a link whose mode says how it was opened.
fn is_read_only(descriptor: Path) -> Bool {
  link = file_details.metadata(descriptor, follow: false) else return false
  link.kind == :link and (link.mode & 0o200) == 0
}

// Whether two outputs lead to one file, which needn't exist yet. With no path, it's wherever
// standard output goes. If that can't be told of a path, its save will report any trouble.
pub fn is_same_place(first: Path?, second: Path?) -> Bool {
  if first is none and second is none { return true }

  (a, b) = (first else "/dev/stdout", second else "/dev/stdout")
  is_same = (io.is_same_file(a, b) or is_same_name(a, b)) catch _ { false }

  // A closed descriptor is no place at all, whatever the runtime has put there.
  (is_same and dead_end(a) is none and dead_end(b) is none) catch _ { true }
}

// A save follows a link even if there's nothing at its end.
fn is_same_name(first: Path, second: Path) -> Bool {
  (a, b) = (file_details.resolve_link(first), file_details.resolve_link(second))
  io.is_within(a, b) and io.is_within(b, a)
}
