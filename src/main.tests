// These tests run the real main on a simulated machine.
import server/scenarios {
  CommandResult, check_all_or_nothing, read_file, read_file_bytes, run_command,
}
import ./decoding { read_png }

fn with_tool(scene: fn()) {
  scenarios.run(main, autostart: false, files: old_files, scene)
}

const old_files: [(Str, [u8])] = [("old.png", "last week's map"), ("old.csv", "last week's key")]

// test/keys.sh has keys of the real size.
fn with_small_keys(scene: fn()) {
  scenarios.run(() => run(12), autostart: false, files: old_files, scene)
}

// Returns the pixels of the map that these arguments draw.
fn draw(arguments: Str) -> List<u8> {
  if run_command("{arguments} -o map.png") != CommandResult {} { panic("{arguments} failed") }
  read_png(read_file_bytes("map.png") else panic("there's no map")).pixels
}

test "the file has the seed's island, at the size that was asked for" with scenarios {
  with_tool(() => {
    wished = Wishes { coast: :ragged, mountains: :west, peaks: :hills }
    expect draw("skull --size 35 --octaves 3 --coast ragged --mountains west --peaks hills")
      == Picture { island: Island("skull", 3, wished), size: 35 }.paint(0, 35)
    expect draw("skull --size 2").size == 2 * 2 * 3
  })
}

test "a grid has the shape and the cells that were asked for" with scenarios {
  with_tool(() => {
    bare = Picture { island: Island("skull", 8), size: 30 }
    expect draw("skull --size 30 --grid hex --cells 4")
      == Picture { ..bare, grid: Grid { shape: :hex, cells: 4 } }.paint(0, 30)
    expect draw("skull --size 30 --grid square")
      == Picture { ..bare, grid: Grid { shape: :square, cells: 25 } }.paint(0, 30)
  })
}

test "labels are printed on cells of 40 pixels, and a smaller map is told that size"
    with scenarios {
  with_tool(() => {
    grid = Grid { shape: :hex, cells: 1 }
    expect draw("skull --size 40 --octaves 1 --grid hex --cells 1 --labels")
      == Picture { island: Island("skull", 1), size: 40, grid, has_labels: true }.paint(0, 40)
    expect run_command("Lull --grid hex --labels --size 999 -o map.png") == CommandResult {
      exit_code: 2,
      stderr: "island: --labels needs cells at least 40 pixels wide, "
        + "so use --size 1000 or more (see --help)\n",
    }
  })
}

test "the file's border is open sea, which shows through any grid" with scenarios {
  (lines, palest) = each(
    ("", [u8(0x1b), 0x45, 0x6e]),
    (" --grid square --cells 3", [u8(0x4f), 0x75, 0x97]),
    (" --grid hex --cells 1000", [u8(0x4f), 0x75, 0x97]),
  )
  with_tool(() => {
    pixels = draw("skull --size 35 --coast shattered{lines}")
    for i in 0..35 {
      for pixel in [i, 35 * i, 35 * i + 34, 35 * 34 + i] {
        for channel, bare in [u8(0x1b), 0x45, 0x6e] {
          expect bare <= pixels[3 * pixel + channel] <= palest[channel]
        }
      }
    }
  })
}

test "a seed brings back its own island" with scenarios {
  with_tool(() => {
    expect draw("skull --size 16") == draw("skull --size 16")
    expect draw("skull --size 16") != draw("Skull --size 16")
  })
}

test "the help gives the usual number of cells" with scenarios {
  with_tool(() => {
    expect run_command("--help").stdout.contains("fit across the map ({usual_cells} by default)")
  })
}

table Mistake | arguments: Str {
  no_seed     | "-o old.png"
  no_file     | "skull"
  one_pixel   | "skull -o old.png --size 1"
  too_large   | "skull -o old.png --size 16777217"
  no_octaves  | "skull -o old.png --octaves 0"
  odd_coast   | "skull -o old.png --coast wiggly"
  no_grid     | "skull -o old.png --cells 10"
  no_cells    | "skull -o old.png --grid hex --cells 0"
  too_fine    | "skull -o old.png --octaves 21"
  high_sea    | "skull -o old.png --sea-level 9001"
  low_sea     | "skull --key old.csv --grid hex --sea-level -9001"
  half_a_foot | "skull -o old.png --sea-level 2.5"
  with_unit   | "skull -o old.png --sea-level 300ft"
  no_level    | "skull -o old.png --sea-level"
  bare_key    | "skull -o old.png --key old.csv"
  fine_key    | "skull -o old.png --key old.csv --grid hex --cells 81"
  bare_labels | "skull -o old.png --labels"
  fine_labels | "skull -o old.png --labels --grid hex --cells 9000000000000000000"
  cells_81    | "skull -o old.png --labels --grid hex --cells 81 --size 4000"
  tiny_labels | "skull -o old.png --key old.csv --labels --grid square --cells 51"
  no_map      | "skull --key old.csv --labels --grid hex"
  both_print  | "skull -o - --key - --grid hex"
  same_file   | "skull -o old.png --key ./old.png --grid hex"
  same_name   | "skull -o new --key ./new --grid hex"
}

test "a mistake on the command line is refused, and nothing is written" with scenarios {
  mistake = each(Mistake.all)
  with_tool(() => {
    refusal = run_command(mistake.arguments)
    expect refusal.exit_code == 2
    expect refusal.stderr.starts_with("island: ")
    expect refusal.stdout == "" and read_file("new") is none
    expect_old_files()
  })
}

// Most of these have a second mistake too, which goes unmentioned.
test "options that don't go together are told the first thing that's wrong" with scenarios {
  (options, message) = each(
    ("--labels --cells 81", "--labels needs --out"),
    ("--grid hex --labels --key -", "--labels needs --out"),
    ("--labels --key -", "--labels needs --out"),
    ("--cells 81", "--out is needed"),
    ("-o - --key - --labels --cells 81", "--cells needs --grid"),
    ("-o - --key - --labels", "--key needs --grid"),
    ("-o - --key - --labels --grid hex --cells 81", "--key needs --cells of at most 80"),
    ("-o old.png --labels --size 100", "--labels needs --grid"),
    (
      "-o old.png --labels --grid hex --cells 81 --size 100",
      "--labels needs --cells of at most 80",
    ),
    (
      "-o - --key - --labels --grid hex --cells 80",
      "--labels needs cells at least 40 pixels wide, so use --size 3200 or more",
    ),
    ("-o old.png --key ./old.png --grid hex", "--out and --key can't go to the same place"),
  )
  with_tool(() => {
    expect run_command("Lull {options}")
      == CommandResult { exit_code: 2, stderr: "island: {message} (see --help)\n" }
    expect_old_files()
  })
}

fn expect_old_files() {
  expect read_file("old.png") == "last week's map"
  expect read_file("old.csv") == "last week's key"
}

test "a file that can't be written is reported" with scenarios {
  with_tool(() => {
    expect run_command("skull --size 8 -o maps/a.png")
      == CommandResult { exit_code: 1, stderr: "island: \"maps/a.png\": no such file or folder\n" }
  })
}

test "whatever fails, the file is the old map or the new one" with scenarios {
  with_tool(() => check_all_or_nothing("skull --size 8 -o old.png"))
}

test "the key is the seed's, at any size, and leaves the map as it is" with scenarios {
  with_small_keys(() => {
    wishes = "skull --octaves 3 --coast ragged --grid hex --cells 3"
    island = Island("skull", 3, Wishes { coast: :ragged })
    csv = key.text(island, Grid { shape: :hex, cells: 3 }, 12, 0)
    expect run_command("{wishes} --key -") == CommandResult { stdout: csv }
    expect draw("{wishes} --size 5 --key old.csv") == draw("{wishes} --size 5")
    expect read_file("old.csv") == csv
  })
}

test "the map and the key are at the sea level that was asked for" with scenarios {
  sea_level = each(-9000, -500, 0, 300, 9000)
  with_small_keys(() => {
    (island, grid) = (Island("skull", 3), Grid { shape: :hex, cells: 3 })
    expect draw(
      "skull --octaves 3 --size 20 --grid hex --cells 3 --sea-level {sea_level} --key new"
    ) == Picture { island, size: 20, grid, sea_level }.paint(0, 20)
    expect read_file("new") == key.text(island, grid, 12, sea_level)
  })
}

test "a sea level that's refused is told what it has to be" with scenarios {
  (level, words) = each(("9001", "9000"), ("2.5", "--sea-level"))
  with_tool(() => {
    refusal = run_command("Lull --sea-level {level} -o map.png")
    expect refusal.exit_code == 2 and refusal.stderr.contains(words)
    expect refusal.stdout == "" and read_file("map.png") is none
  })
}

test "if either file can't be opened, neither changes and no key is printed" with scenarios {
  files = each(
    "-o old.png --key lost/a",
    "-o lost/a --key old.csv",
    "-o lost/a --key -",
    "-o - --key lost/a",
  )
  with_small_keys(() => {
    expect run_command("skull --size 8 --grid hex {files}")
      == CommandResult { exit_code: 1, stderr: "island: \"lost/a\": no such file or folder\n" }
    expect_old_files()
  })
}

test "whatever fails, the key is the old one or the new one" with scenarios {
  with_small_keys(() => check_all_or_nothing("skull --octaves 1 --grid hex --key old.csv"))
}

test "whatever fails, each of the two files is whole, old or new" with scenarios {
  with_small_keys(() => {
    wishes = "skull --size 8 --octaves 1 --grid hex"
    expect run_command("{wishes} -o new.png --key new.csv") == CommandResult {}
    var exit_code = 1
    simulate(() => {
      exit_code = run_command("{wishes} -o old.png --key old.csv").exit_code
    })

    for (name, before) in old_files {
      now = read_file_bytes(name) else panic("{name} is gone")
      expect now == read_file_bytes(name.replace("old", "new"))
        or (now == before and exit_code != 0)
    }
  })
}
