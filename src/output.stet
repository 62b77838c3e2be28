// Writes the map and the key to where the user asked for them.
import file_changes { Writer }
import file_details
import io
import parallel
import ./cells { NamedGrid }
import ./destinations { Destination }
import ./key
import ./picture { Picture }
import ./png { Piece }
import ./terrain { MapSize }

// What to write. The key is of the picture's island, whether or not the picture is written.
pub data Request { picture: Picture, map_to: Destination?, key: KeyRequest? }

pub data KeyRequest { grid: NamedGrid, to: Destination }

// Neither output gets a byte unless both can be opened.
pub fn write(request: Request, key_size: MapSize) {
  wanted = request.key else return write_map(request)

  // Both are checked before either is opened, since a name such as /dev/fd/7 that the user left
  // closed could come to mean the other one.
  wanted.to.check()
  if request.map_to is some(to) { to.check() }

  // The key's file is opened first and written last, so a failure to open either stops both.
  csv = key.text(request.picture.island, wanted.grid, key_size, request.picture.sea_level)
  io.save_or_print(wanted.to.path, add => {
    write_map(request)
    add(csv)
  })
}

// A plain file is saved as it's painted, which is quickest. Any other output is written in batches,
// and so is a file whose save couldn't begin, which gives it a second try.
fn write_map(request: Request) {
  to = request.map_to else return
  if to.path is some(path) and is_plain_or_new(path) {
    if save_as_painted(request.picture, path) is :saved { return }
  }

  write_in_batches(request.picture, to)
}

// Only a plain file can be written while cores are painting, as nothing may wait then. A name that
// can't be looked at is left to `write_in_batches`, which will say why.
fn is_plain_or_new(path: Path) -> Bool {
  found = file_details.metadata(path, follow: false) catch _ { return false }
  found is none or found?.kind == :file
}

fn write_in_batches(map: Picture, to: Destination) {
  io.save_or_print(to.path, add => {
    png.write(
      map.size,
      (top, bottom, stride, edit out) => map.paint_into(top, bottom, stride, edit out),
      add,
    )
  })
}

type Save = saved | not_begun

// A save fails in the same words before and after it has opened its file, so only the closure can
// tell which it was.
fn save_as_painted(map: Picture, path: Path) -> Save {
  var has_begun = false
  file_changes.save_by_writer(path, (edit file) => {
    has_begun = true
    write_as_painted(map, edit file)
  }) catch e {
    if has_begun { fail e }
    return :not_begun
  }

  :saved
}

// How many bands may be begun and not yet written.
const bands_ahead = 8

data Band { map: Picture, number: Int }

// No band needs anything from another, so they use no slots.
Band is parallel.Step {
  Value = Piece
  Work = ()
  fn reads(self, _stage: Size, _slot: Size, _earlier: [Piece?]) -> Size? { none }
  fn writes(self, _slot: Size) -> Bool { false }

  // One large step makes the threads keep little free memory, which saves a third of the program's.
  // If all were large, cores would stand idle while a finished band waited to be written.
  fn is_large(self) -> Bool { @number == 0 }

  fn run(take self, _stage: Size, take _work: ()?, take _inputs: List<Piece?>) -> (Piece, ()?) {
    piece = png.piece(@map.size, @number, (top, bottom, stride, edit out) => {
      @map.paint_into(top, bottom, stride, edit out)
    })

    (piece, none)
  }
}

// Writes each band as soon as it's ready, while the other cores go on with the next ones.
fn write_as_painted(map: Picture, edit file: Writer) {
  var assembler = png.Assembler(map.size), slots = List<List<Piece>>()
  _ = parallel.run_ahead(
    next: (number, _) => if number < png.band_count(map.size) { some(number) } else { none },
    planner: (),
    plan: (_, number) => ((), [Band { map, number }]),
    edit slots,
    parallel.Limits { items: bands_ahead },
    total: (),
    add: (_, piece) => assembler.put(piece, bytes => file.add(bytes)),
  )
}
