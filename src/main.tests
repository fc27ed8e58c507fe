// These tests run the real main on a simulated machine.
import random
import server/scenarios { CommandResult, check_all_or_nothing, read_file, run_command, write_file }
import ./echo { Echo }
import ./fixtures
import ./las_files { LasFile, Record }
import ./model

// Two pines and a shrub. The first pine has two equal returns, one on each side of a tile border.
const grove = """
  128.2 10.1 21.4
  3.1 4.2 1.5
  127.8 10.1 21.4
  -20.3 -0.1 17.25
  128.7 10.1 19
  127.3 10.1 19

  """

const listed = "x,y,height\n-20.250,-0.250,17.25\n127.750,10.250,21.40\n"

fn with_tool(scene: fn()) {
  files: [(Str, [u8]); 3] = [("grove", grove), ("empty", ""), ("bad", "1 2 3\n4 5\n")]
  scenarios.run(main, autostart: false, settings: ["STET_CORES=3"], files: files, scene)
}

fn refusal(exit_code: u8, message: Str) -> CommandResult {
  CommandResult { exit_code, stderr: "treetops: {message}\n" }
}

test "it lists trees from south to north, however the work is divided" with scenarios {
  with_tool(() => {
    for options in ["", "--tile 4 -j 3", "-m 12M -j 1", "--spill ."] {
      expect run_command("find grove {options}") == CommandResult { stdout: listed }
    }

    expect run_command("find empty") == CommandResult { stdout: "x,y,height\n" }
  })
}

test "the options that say what a tree is" with scenarios {
  with_tool(() => {
    expect run_command("find grove --min-height 1.5").stdout.contains("\n3.250,4.250,1.50\n")
    expect run_command("find grove --min-height 1.51").stdout == listed
    expect run_command("find grove --cell 100 --smooth 0 --radius 2").stdout
      == "x,y,height\n-50.000,-50.000,17.25\n150.000,50.000,21.40\n"
    expect run_command("find grove --cell 100 --smooth 0 --radius 3").stdout
      == "x,y,height\n150.000,50.000,21.40\n"
  })
}

test "it can save the list and report on the run" with scenarios {
  with_tool(() => {
    result = run_command("find grove -o trees.csv --stats -j 2")
    expect result.stdout == "" and result.stderr.starts_with("points: 6\ntrees: 2\nworkers: 2\n")
    expect read_file("trees.csv") == listed
  })
}

test "a made-up estate gives the same list in either order" with scenarios {
  with_tool(() => {
    expect run_command("plant -o flown --width 12") == CommandResult {}
    expect run_command("plant -o shuffled --width 12 --shuffled") == CommandResult {}
    result = run_command("find flown --tile 8")
    expect result.stdout.lines().size > 12 and run_command("find shuffled --tile 8") == result
  })
}

test "a scan that can't be read gives no list" with scenarios {
  with_tool(() => {
    expect run_command("find bad")
      == refusal(1, "line 2: expected three numbers: x, y and a height")
    expect run_command("find lost") == refusal(1, "\"lost\": no such file or folder")
  })
}

// Nothing is printed or saved, however the work is divided.
fn expect_refused(contents: Str, message: Str) {
  write_file("scan", contents)
  for options in ["", "-j 1", "-m 12M", "-o trees.csv"] {
    expect run_command("find scan {options}") == refusal(1, message)
  }

  expect read_file("trees.csv") is none
}

test "a text scan that doesn't end with a line break gives no list" with scenarios {
  with_tool(() => {
    for contents in [
      "1 2 30\n14 5 2",
      "1 2 30 9\r\n14 5 21.4 9\r",
      "1 2 30\n# a note",
      "1 2 30\n ",
      "x,y,z",
    ] {
      expect_refused(
        contents,
        "the scan doesn't end with a line break, so it may have been cut short. If it's whole, add a line break",
      )
    }
  })
}

test "a text scan whose first line names its columns out of order gives no list" with scenarios {
  with_tool(() => {
    for contents in [
      "Northing,Easting,Height\n6710020,512010,21.4\n",
      "x,y,intensity,z\n10,20,180,21.4\n",
      "x y intensity z\n10 20 180 21.4\n",
      ",x,y,z\n0,10,20,21.4\n",
      "id,x,y,z\n",
    ] {
      expect_refused(contents, "line 1: the first three columns have to be x, y and height")
    }
  })
}

test "an empty field between tabs never shifts the columns" with scenarios {
  with_tool(() => {
    expect_refused(
      "x\ty\tz\tintensity\n10\t20\t\t180\n",
      "line 2: a tab marks an empty field before the third number",
    )
    expect_refused(
      "\tx\ty\tz\n0\t10\t20\t21.4\n",
      "line 1: the first three columns have to be x, y and height",
    )
    expect find_in(
      "x\ty\tz\t\tclass\n\t\t\n\t# ground next\n  0 \t 0 \t0\t\n10\t20\t21.4\t\t5\n",
      "",
    ) == listing("10.250,20.250,21.40\n")
  })
}

test "names that are in order, or in a comment, leave the columns as they are" with scenarios {
  with_tool(() => {
    write_file(
      "units",
      "//X (m)\tY (m)\tHeight (m)\tZ (m)\r\n1\t2\t30\t170\r\n14\t5\t21.4\t162.4\r\n",
    )
    expect run_command("find units") == warned_listing("1.250,2.250,30.00\n14.250,5.250,21.40\n")

    write_file("comment", "# y,x,height\n10,20,21.4\n")
    expect run_command("find comment") == warned_listing("10.250,20.250,21.40\n")
  })
}

test "an output that can't be written is reported before the scan is read" with scenarios {
  with_tool(() => {
    expect run_command("find bad -o lost/trees.csv")
      == refusal(1, "\"lost/trees.csv\": no such file or folder")
  })
}

test "so is a spill folder that can't be written" with scenarios {
  with_tool(() => {
    write_file("prose", "1 2 30\nnot a point\n")
    for name in ["prose", "grove", "empty"] {
      expect run_command("find {name} --spill nowhere")
        == refusal(1, "\"nowhere\": no such file or folder")
    }
  })
}

test "options that can't work are refused" with scenarios {
  with_tool(() => {
    expect run_command("find grove -m 1M") == refusal(2, "--memory has to be at least 12M")
    for options in [
      "-o ./grove", "-m lots", "--tile 100", "--tile 1", "--cell 0", "--smooth 16", "--radius 0",
      "-j 0", "--min-height 601",
    ] {
      result = run_command("find grove {options}")
      expect result.exit_code == 2 and result.stdout == ""
    }

    expect read_file("grove") == grove
  })
}

test "whatever fails, a saved list is complete" with scenarios {
  with_tool(() => check_all_or_nothing("find grove -o trees.csv -j 2"))
}

test "so it is with --elevations" with scenarios {
  with_tool(() => check_all_or_nothing("find grove -o trees.csv -j 2 --elevations"))
}

fn find_in(contents: [u8], options: Str) -> CommandResult {
  write_file("scan", contents)
  run_command("find scan {options}")
}

test "with --elevations, trees are measured from the lowest points" with scenarios {
  with_tool(() => {
    expect find_in(
      "x,y,elevation\n0.2,0.2,-500\n1.2,1.2,-478.6\n3.2,3.2,-499.9\n900000.2,800000.2,8982.5\n900002.2,800002.2,9000\n",
      "--elevations --memory 64M",
    ) == CommandResult { stdout: "x,y,height\n1.250,1.250,21.40\n900002.250,800002.250,17.50\n" }

    expect find_in(
      "1.5 1.5 100\n6.5 1.5 102\n3.9 2.1 120.003\n1.5 6.5 101\n6.5 6.5 105\n",
      "--elevations --cell 1 --patch 4 --smooth 0 --tile 2",
    ) == CommandResult { stdout: "x,y,height\n3.500,2.500,19.04\n" }

    expect find_in(
      "2.5 2.5 -195\n-2.5 2.5 -199\n-0.1 -1.9 -179.997\n2.5 -2.5 -198\n-2.5 -2.5 -200\n",
      "--elevations --cell 1 --patch 4 --smooth 0",
    ) == CommandResult { stdout: "x,y,height\n-0.500,-1.500,19.04\n" }

    expect find_in(
      "1.5 1.5 700\n2.5 0.5 721\n4.5 1.5 703\n4.5 0.5 722\n",
      "--elevations --cell 1 --patch 3 --smooth 0 --radius 3",
    ) == CommandResult { stdout: "x,y,height\n2.500,0.500,20.00\n" }
  })
}

// A patch with two ground points, an unclassed one below them and a treetop.
const classed_patch = [
  Echo { x: 200, y: 200, elevation: 100_000, is_ground: true },
  Echo { x: 3700, y: 200, elevation: 101_001, is_ground: true },
  Echo { x: 3700, y: 3700, elevation: 95_000 },
  Echo { x: 1200, y: 2200, elevation: 120_000 },
]

test "or from those that are classed as ground, with a warning for points that are near none"
    with scenarios {
  with_tool(() => {
    roof = List.filled_by(1200, index => Echo { x: 20_000 + index, y: 0, elevation: 130_000 })
    for (count, noun) in [(0, ""), (1, "point"), (1200, "points")] {
      warning = "treetops: warning: left out {count} {noun} with no ground nearby, so try a larger --patch\n"
      expect find_in(fixtures.echoes_as_file(classed_patch + roof[..count]), "--elevations")
        == CommandResult {
          stdout: "x,y,height\n1.250,2.250,19.50\n",
          stderr: warning.repeat(min(count, 1)),
        }
    }

    expect run_command("find scan --elevations --patch 256 --tile 4")
      == CommandResult { stdout: "x,y,height\n20.250,0.250,29.50\n1.250,2.250,19.50\n" }
  })
}

test "a scan of elevations that's out of range or malformed gives no list" with scenarios {
  with_tool(() => {
    expect find_in("0.2 0.2 840\n1.2 1.2 861.4\n50 50 -9999\n", "--elevations")
      == refusal(1, "line 3: an elevation is below -500 m or above 9,000 m")
    expect find_in("0.2 0.2 840\n1.2 1.2 1440.001\n", "--elevations")
      == refusal(1, "at x 1.200, y 1.200: a height is over 600 m from the ground")
    expect find_in("y,x,elevation\n1,2,840\n", "--elevations")
      == refusal(1, "line 1: the first three columns have to be x, y and height")
    expect find_in("1 2 840\n1 2 86", "--elevations") == find_in("1 2 84\n1 2 8", "")
    expect run_command("find empty --elevations") == CommandResult { stdout: "x,y,height\n" }
  })
}

test "without --elevations, only the message for a height suggests it" with scenarios {
  with_tool(() => {
    expect find_in("0.2 0.2 840\n1.2 1.2 861.4\n", "") == refusal(
      1,
      "line 1: a height is over 600 m from the ground. If the scan has elevations, add --elevations",
    )
    for options in ["", "--elevations"] {
      expect find_in("2e9 0.2 21.4\n", options)
        == refusal(1, "line 1: a coordinate is beyond 1e9 m")
    }
  })
}

test "--patch has to be from 1 to 256, and needs --elevations" with scenarios {
  with_tool(() => {
    result = find_in("0.2 0.2 0\n1.2 1.2 21.4\n", "--patch 8")
    expect result.exit_code == 2
      and result.stdout == ""
      and result.stderr.contains("is only for use with --elevations")
    for (patch, exit_code) in [("0", 2), ("1", 0), ("256", 0), ("257", 2), ("1.5", 2)] {
      expect run_command("find scan --elevations --patch {patch}").exit_code == u8(exit_code)
    }
  })
}

test "a ground that doesn't fit is refused, with advice that works" with scenarios {
  with_tool(() => {
    posts = List.filled_by(2000, index => "{index % 50 * 32} {index / 50 * 32} 840\n").join("")
    expect find_in(posts, "--elevations -m 12M")
      == refusal(2, "there's no room for the ground, so raise --memory or --patch")
    expect run_command("find scan --elevations -m 12M --patch 16")
      == CommandResult { stdout: "x,y,height\n", stderr: sparse_warning }
  })
}

const four_pines = "512010.25 6710010.25 18.2\n512560.25 6710570.25 21.4\n512540.25 6710530.25 19.75\n513900.25 6711900.25 17\n"

fn listing(lines: Str) -> CommandResult { CommandResult { stdout: "x,y,height\n{lines}" } }

// The same, for a scan of heights that has nothing near the ground.
fn warned_listing(lines: Str) -> CommandResult {
  CommandResult { ..listing(lines), stderr: elevations_warning }
}

test "--area lists just the trees in a rectangle, with its west and south sides" with scenarios {
  with_tool(() => {
    expect find_in(four_pines, "--area 512500,6710500,512600,6710600")
      == warned_listing("512540.250,6710530.250,19.75\n512560.250,6710570.250,21.40\n")
    expect find_in(
      "100.25 150.25 11\n200.25 150.25 12\n150.25 100.25 13\n150.25 200.25 14\n",
      "--area 100.25,100.25,200.25,200.25",
    ) == warned_listing("150.250,100.250,13.00\n100.250,150.250,11.00\n")
    expect find_in(
      "-50.25 -40.25 9.5\n50.25 -40.25 10\n-50.25 -140.25 11\n-900.25 700.25 12\n",
      "--area -1000000000,-80.5,-0.001,1000000000",
    ) == warned_listing("-50.250,-40.250,9.50\n-900.250,700.250,12.00\n")
    expect find_in(
      "50.25 50.25 120\n50.25 50.25 135\n1050.25 1050.25 840\n1050.25 1050.25 861.5\n",
      "--area 1000,1000,1100,1100 --elevations",
    ) == listing("1050.250,1050.250,21.50\n")
  })
}

test "it goes by a tree's listed position, and not by that of its points" with scenarios {
  with_tool(() => {
    expect find_in("10.4 10.1 21\n", "--area 10.25,10.25,10.251,10.251")
      == warned_listing("10.250,10.250,21.00\n")
    expect run_command("find scan --area 10.3,10,10.5,10.5") == warned_listing("")
    expect run_command("find scan --area 10,10,10.5,10.2") == warned_listing("")

    // The middle of a cell that's 3 mm wide is listed half a millimeter short.
    expect find_in("0 0 21\n", "--cell 0.003 --area 0,0,0.002,0.002")
      == warned_listing("0.001,0.001,21.00\n")
    expect run_command("find scan --cell 0.003 --area 0.002,0,1,1") == warned_listing("")
  })
}

test "an area with no trees gives just the header" with scenarios {
  with_tool(() => {
    expect find_in(four_pines, "--area 0,0,100,100") == warned_listing("")
    expect run_command("find scan --area 512100,6710100,512200,6710200") == warned_listing("")
    expect run_command("find scan --area 0,0,100,100 --elevations") == listing("")
    expect run_command("find empty --area 0,0,100,100") == listing("")
  })
}

test "--stats counts only the listed trees" with scenarios {
  with_tool(() => {
    // The second pine is just outside the area.
    result = find_in("1.2 1.2 20\n5.2 1.2 21\n900 900 22\n", "--area 0,0,5,5 --stats")
    expect result.stdout == "x,y,height\n1.250,1.250,20.00\n"
    expect result.stderr.starts_with("points: 3\ntrees: 1\n")
  })
}

test "an --area that isn't a rectangle is refused by name" with scenarios {
  with_tool(() => {
    for area in [
      "512500,6710500,512500,6710600", "512500,6710500,512600", "0,0,1,1.0001", "0,0,2e9,1", "",
    ] {
      result = find_in(four_pines, "--area {area}")
      expect result.exit_code == 2 and result.stdout == "" and result.stderr.contains("--area")
    }
  })
}

test "the errors and the warning are the whole scan's, whatever the area" with scenarios {
  with_tool(() => {
    expect find_in("50.25 50.25 15\n9000.25 9000.25 tall\n", "--area 0,0,100,100")
      == refusal(1, "line 2: expected three numbers: x, y and a height")
    for (rest, options) in [
      ("900 900 601\n", ""),
      ("2e9 900 20\n", ""),
      ("900 900 2", ""),
      ("900 900 -9999\n", "--elevations"),
      ("900 900 0\n900 900 601\n", "--elevations"),
    ] {
      whole = find_in("50.25 50.25 15\n{rest}", options)
      expect whole.exit_code == 1 and run_command("find scan --area 0,0,100,100 {options}") == whole
    }

    roof = List.filled_by(3, index => Echo { x: 20_000 + index, y: 0, elevation: 130_000 })
    for count in [0, 3] {
      whole = find_in(fixtures.echoes_as_file(classed_patch + roof[..count]), "--elevations")
      expect whole.stderr.contains("left out 3 points") == (count > 0)
      for area in ["1,2,2,3", "15,-5,25,5", "-9,-9,99,99", "900,900,901,901"] {
        result = run_command("find scan --elevations --area {area}")
        expect result.exit_code == 0 and result.stderr == whole.stderr
      }
    }
  })
}

test "the rest of the estate's tiles don't count toward the limit" with scenarios {
  with_tool(() => {
    posts = List.filled_by(8000, index => "{index % 100 * 128} {index / 100 * 128} 20\n").join("")
    expect find_in(posts, "-m 12M").stderr.contains("tiles that there's room for")
    result = run_command("find scan -m 12M --area 100,100,300,200 --stats")
    expect result.stdout == "x,y,height\n128.250,128.250,20.00\n256.250,128.250,20.00\n"
    expect result.stderr.contains("\ntiles with points: 2\n")
  })
}

test "a crown that's cut by the area's side is listed only where its top is" with scenarios {
  with_tool(() => {
    slope = List
      .filled_by(40, cell => "{500 * cell}e-3 0 {30 - (cell - 30).abs() / 2}.{5 - cell % 2 * 5}\n")
      .join("")
    whole = find_in(slope, "")
    expect whole.stdout.lines().size == 2
    expect run_command("find scan --area 0,0,10,1") == warned_listing("")
    expect run_command("find scan --area 10,0,16,1") == whole
  })
}

type LasEnding = projection | waveforms | no_extended_records | points

// It has one pine, this far east and north of the origin, and some ground.
fn pine_as_las(mm: Int, ending: LasEnding) -> List<u8> {
  var file = LasFile {
    records: [
      Record.of_point(Point { x: mm, y: mm, height: 2000 }),
      Record.of_point(Point { x: mm, y: mm + 5000, height: 0 }, class: 2),
    ],
  }

  if ending == :waveforms { (file.minor, file.format) = (3, 4) }
  var bytes = file.bytes()
  match ending {
    :points => {}
    :projection => las_files.add_extended_records(edit bytes, [concat(["PROJCS[]"])])
    :waveforms => las_files.add_waveforms(edit bytes, [9; 100])
    :no_extended_records => las_files.add_extended_records(edit bytes, [])
  }

  bytes
}

test "LAS files that have been joined or cut give no list" with scenarios {
  ending = each(LasEnding.all)
  with_tool(() => {
    (first, second) = (pine_as_las(1250, ending), pine_as_las(50_250, ending))
    expect find_in(first, "") == listing("1.250,1.250,20.00\n")
    for contents in [first + second, copy first[..first.size - 1]] {
      result = find_in(contents, "")
      expect result.exit_code == 1 and result.stdout == ""
      expect result.stderr.contains("may have been cut or joined")
    }
  })
}

const sparse_warning = "treetops: warning: the scan is sparse, so some of these trees may be false. Try a larger --cell\n"

test "a sparse scan gets a warning, with advice that works" with scenarios {
  with_tool(() => {
    posts = List
      .filled_by(100, index => "{index % 10} {index / 10} {if index == 64 { 21 } else { 0 }}\n")
      .join("")
    expect find_in(posts, "")
      == CommandResult { stdout: "x,y,height\n4.250,6.250,21.00\n", stderr: sparse_warning }
    expect run_command("find scan --cell 1").stderr == ""
  })
}

const divisions = ["", "--tile 1 --radius 1 -j 2", "--tile 2 -m 12M", "--tile 8 --smooth 0 -j 1"]

// Returns ground points in runs of cells, with an empty cell after each and three runs to a row.
fn runs_of(lengths: [Int]) -> List<Point> {
  var points = List<Point>(), column = 0
  for index, length in lengths {
    if index % 3 == 0 { column = -7 }
    for _ in 0..length {
      points.push(Point {
        x: 500 * replace(edit column, column + 1),
        y: 500 * (index / 3),
        height: 0,
      })
    }

    column += 1
  }

  points
}

test "it takes 100 cells, and gaps beside more than a quarter of them" with scenarios {
  fours = List.filled(24, 4)
  with_tool(() => {
    for (lengths, is_sparse) in [
      (List.filled(99, 1), false),
      (List.filled(100, 1), true),
      (fours + [4], false),
      (fours + [3, 1], true),
      (fours + [4, 3], true),
      (fours + [4, 4], false),
    ] {
      // Each cell has two points.
      write_file("scan", fixtures.as_text(runs_of(lengths)).repeat(2))
      for options in divisions {
        expect run_command("find scan {options}").stderr == sparse_warning.repeat(Int(is_sparse))
      }
    }
  })
}

test "any scan is called sparse just if the plain version says so, however the work is divided" (
  seed: u64,
) with scenarios {
  var rng = random.new(seed)
  var points = runs_of(List.filled_by(rng.between(26, 40), _ => rng.between(1, 7)))
  rng.shuffle(edit points)
  (west, east) = (rng.between(-15, -10) * 250, rng.between(8, 24) * 250)
  with_tool(() => {
    write_file("scan", fixtures.as_text(points))
    for optional_area in [none, some(Area { west, south: 250, east, north: 6250 })] {
      is_sparse = model.is_sparse(model.canopy_of(points, 500), 500, optional_area)
      within = if optional_area is some(area) { "--area {area}" } else { "" }
      for options in divisions[..] + ["--elevations"] {
        result = run_command("find scan {within} {options}")
        expect result
          == CommandResult { ..listing(""), stderr: sparse_warning.repeat(Int(is_sparse)) }
      }
    }
  })
}

const elevations_warning =
  "treetops: warning: no point is under 2 m. If the scan has elevations, add --elevations\n"

test "a scan of low elevations gets a warning, with advice that works" with scenarios {
  with_tool(() => {
    expect find_in("0.2 0.2 100\n1.2 1.2 120\n", "") == CommandResult {
      stdout: "x,y,height\n0.250,0.250,100.00\n1.250,1.250,120.00\n",
      stderr: elevations_warning,
    }

    expect run_command("find scan --elevations") == listing("1.250,1.250,20.00\n")
  })
}

test "it goes by the rounded height, whether vectors or plain code read it" with scenarios {
  (height, is_low) = each(
    ("2", false),
    ("1.995", false),
    ("1.9946", false),
    ("1.9944", true),
    ("199e-2", true),
    ("-30", true),
  )
  with_tool(() => {
    others = "1 1 20\n".repeat(each(0, 20))
    expect find_in("{others}1 1 {height}\n{others}", "").stderr
      == elevations_warning.repeat(Int(not is_low))
  })
}

test "any scan looks like elevations just if the plain version says so, whatever the area" (
  seed: u64,
) with scenarios {
  var rng = random.new(seed)
  var points = List.filled_by([0, 1, 17, 600][rng.below(4)], _ => Point {
    x: rng.below(4000),
    y: rng.below(4000),
    height: u16(200 + rng.below(3) * 900),
  })

  // The last may be too far from the others to have a place in a block.
  if rng.below(4) > 0 {
    x = [0, 90_000, 900_000_000][rng.below(3)]
    points.push(Point { x, y: 0, height: u16([0, 199, 200][rng.below(3)]) })
  }

  rng.shuffle(edit points)
  noise = Record.of_point(fixtures.origin, class: 7)
  expected = elevations_warning.repeat(Int(model.looks_like_elevations(points)))
  with_tool(() => {
    for contents in [
      concat(["# a note\n", fixtures.as_text(points)]),
      LasFile { records: points.map(point => Record.of_point(point)) + [noise] }.bytes(),
    ] {
      write_file("scan", contents)
      for options in divisions[..] + ["--area 1,1,3,3", "--area -99,-99,-90,-90"] {
        result = run_command("find scan {options}")
        expect result.exit_code == 0 and result.stderr == expected
      }

      expect run_command("find scan --elevations").stderr == ""
    }
  })
}

test "a run can have two warnings, and one that fails has none" with scenarios {
  with_tool(() => {
    posts = List.filled_by(100, index => "{index} 0 100\n").join("")
    expect find_in(posts, "-o trees.csv")
      == CommandResult { stderr: elevations_warning + sparse_warning }
    expect find_in("{posts}1 2\n", "")
      == refusal(1, "line 101: expected three numbers: x, y and a height")
  })
}

test "buildings and power lines aren't listed, and don't hide a pine" with scenarios {
  // A pine under a wire, a building, a pylon and the ground.
  records = [
    (1250, 1250, 1200, 5),
    (2250, 1250, 2500, 14),
    (30_250, 1250, 800, 6),
    (60_250, 1250, 3100, 15),
    (5250, 5250, 0, 2),
  ].map(((x, y, height, class)) => Record.of_point(Point { x, y, height: u16(height) }, u8(class)))
  with_tool(() => {
    expect find_in(LasFile { records }.bytes(), "") == listing("1.250,1.250,12.00\n")
    expect run_command("find scan --elevations --patch 16") == listing("1.250,1.250,12.00\n")
  })
}
