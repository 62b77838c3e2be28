// These tests run the real main on a simulated machine.
import server/scenarios {
  CommandResult, check_all_or_nothing, read_file, read_file_bytes, run_command,
}
import ./decoding { read_png }

fn with_tool(scene: fn()) {
  scenarios.run(main, autostart: false, files: [("old.png", "last week's map")], scene)
}

// Returns the pixels of the map that these arguments draw.
fn draw(arguments: Str) -> List<u8> {
  if run_command("{arguments} -o map.png") != CommandResult {} { panic("{arguments} failed") }
  read_png(read_file_bytes("map.png") else panic("there's no map")).pixels
}

test "the file has the seed's island, at the size that was asked for" with scenarios {
  with_tool(() => {
    wished = Wishes { coast: :ragged, mountains: :west, peaks: :hills }
    expect draw("skull --size 35 --octaves 3 --coast ragged --mountains west --peaks hills")
      == Picture { island: Island("skull", 3, wished), size: 35 }.paint(0, 35)
    expect draw("skull --size 2").size == 2 * 2 * 3
  })
}

test "a grid has the shape and the cells that were asked for" with scenarios {
  with_tool(() => {
    bare = Picture { island: Island("skull", 8), size: 30 }
    expect draw("skull --size 30 --grid hex --cells 4")
      == Picture { ..bare, grid: Grid { shape: :hex, cells: 4 } }.paint(0, 30)
    expect draw("skull --size 30 --grid square")
      == Picture { ..bare, grid: Grid { shape: :square, cells: 25 } }.paint(0, 30)
  })
}

test "the file's border is open sea, which shows through any grid" with scenarios {
  (lines, palest) = each(
    ("", [u8(0x1b), 0x45, 0x6e]),
    (" --grid square --cells 3", [u8(0x4f), 0x75, 0x97]),
    (" --grid hex --cells 1000", [u8(0x4f), 0x75, 0x97]),
  )
  with_tool(() => {
    pixels = draw("skull --size 35 --coast shattered{lines}")
    for i in 0..35 {
      for pixel in [i, 35 * i, 35 * i + 34, 35 * 34 + i] {
        for channel, bare in [u8(0x1b), 0x45, 0x6e] {
          expect bare <= pixels[3 * pixel + channel] <= palest[channel]
        }
      }
    }
  })
}

test "a seed brings back its own island" with scenarios {
  with_tool(() => {
    expect draw("skull --size 16") == draw("skull --size 16")
    expect draw("skull --size 16") != draw("Skull --size 16")
  })
}

table Mistake | arguments: Str {
  no_seed     | "-o old.png"
  no_file     | "skull"
  one_pixel   | "skull -o old.png --size 1"
  too_large   | "skull -o old.png --size 16777217"
  no_octaves  | "skull -o old.png --octaves 0"
  odd_coast   | "skull -o old.png --coast wiggly"
  no_grid     | "skull -o old.png --cells 10"
  no_cells    | "skull -o old.png --grid hex --cells 0"
  too_fine    | "skull -o old.png --octaves 21"
}

test "a mistake on the command line is refused, and nothing is written" with scenarios {
  mistake = each(Mistake.all)
  with_tool(() => {
    refusal = run_command(mistake.arguments)
    expect refusal.exit_code == 2
    expect refusal.stderr.starts_with("island: ")
    expect read_file("old.png") == "last week's map"
  })
}

test "a file that can't be written is reported" with scenarios {
  with_tool(() => {
    expect run_command("skull --size 8 -o maps/a.png")
      == CommandResult { exit_code: 1, stderr: "island: \"maps/a.png\": no such file or folder\n" }
  })
}

test "whatever fails, the file is the old map or the new one" with scenarios {
  with_tool(() => check_all_or_nothing("skull --size 8 -o old.png"))
}
