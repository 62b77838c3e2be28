// Writes a map to where the user asked for it.
import file_changes { Writer }
import file_details
import io
import parallel
import ./picture { Picture }
import ./png { Piece }

// How many bands may be begun and not yet written.
const bands_ahead = 8

data Band { map: Picture, number: Int }

// No band needs anything from another, so they use no slots.
Band is parallel.Step {
  Value = Piece
  Work = ()
  fn reads(self, _stage: Size, _slot: Size, _earlier: [Piece?]) -> Size? { none }
  fn writes(self, _slot: Size) -> Bool { false }

  // One large step makes the threads keep little free memory, which saves a third of the program's.
  // If all were large, cores would stand idle while a finished band waited to be written.
  fn is_large(self) -> Bool { @number == 0 }

  fn run(take self, _stage: Size, take _work: ()?, take _inputs: List<Piece?>) -> (Piece, ()?) {
    piece = png.piece(@map.size, @number, (top, bottom, stride, edit out) => {
      @map.paint_into(top, bottom, stride, edit out)
    })

    (piece, none)
  }
}

// Writes each band as soon as it's ready, while the other cores go on with the next ones.
fn write_as_painted(map: Picture, edit file: Writer) {
  var assembler = png.Assembler(map.size), slots = List<List<Piece>>()
  _ = parallel.run_ahead(
    next: (number, _) => if number < png.band_count(map.size) { some(number) } else { none },
    planner: (),
    plan: (_, number) => ((), [Band { map, number }]),
    edit slots,
    parallel.Limits { items: bands_ahead },
    total: (),
    add: (_, piece) => assembler.put(piece, bytes => file.add(bytes)),
  )
}

// If that can't be told, the save will meet the same trouble, and report it.
fn is_plain_or_new(path: Path) -> Bool {
  found = file_details.metadata(path, follow: false) catch _ { return false }
  found is none or found?.kind == :file
}

// Only a plain file can be written while cores are painting, as nothing may wait then. Anything
// else, such as a pipe, is left to `save_or_print`, and so is a file whose save can't start. That
// writes in batches, or says why it can't.
pub fn write(map: Picture, to: Path?) {
  var has_started = false
  if to is some(path) and is_plain_or_new(path) {
    file_changes.save_by_writer(path, (edit file) => {
      has_started = true
      write_as_painted(map, edit file)
    }) catch e {
      if has_started { fail e }
    }
  }

  if has_started { return }
  io.save_or_print(to, add => {
    png.write(
      map.size,
      (top, bottom, stride, edit out) => map.paint_into(top, bottom, stride, edit out),
      add,
    )
  })
}
