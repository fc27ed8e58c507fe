// The command's warnings about a sparse scan, and about one that may have elevations.
import random
import server/scenarios { CommandResult, run_command, write_file }
import ./area { Area }
import ./command { elevations_warning, find_in, listing, refusal, sparse_warning, with_tool }
import ./fixtures
import ./grid { Point }
import ./las_files { LasFile, Record }
import ./model

const divisions = ["", "--tile 1 --radius 1 -j 2", "--tile 2 -m 12M", "--tile 8 --smooth 0 -j 1"]

// Returns ground points in runs of cells, with an empty cell after each and three runs to a row.
fn runs_of(lengths: [Int]) -> List<Point> {
  var points = List<Point>(), column = 0
  for index, length in lengths {
    if index % 3 == 0 { column = -7 }
    for _ in 0..length {
      points.push(Point {
        x: 500 * replace(edit column, column + 1),
        y: 500 * (index / 3),
        height: 0,
      })
    }

    column += 1
  }

  points
}

test "a sparse scan gets a warning, with advice that works" with scenarios {
  with_tool(() => {
    posts = List
      .filled_by(100, index => "{index % 10} {index / 10} {if index == 64 { 21 } else { 0 }}\n")
      .join("")
    expect find_in(posts, "")
      == CommandResult { stdout: "x,y,height\n4.250,6.250,21.00\n", stderr: sparse_warning }
    expect run_command("find scan --cell 1").stderr == ""
  })
}

test "a sparse scan has 100 cells, and gaps beside more than a quarter of them" with scenarios {
  fours = List.filled(24, 4)
  with_tool(() => {
    for (lengths, is_sparse) in [
      (List.filled(99, 1), false),
      (List.filled(100, 1), true),
      (fours + [4], false),
      (fours + [3, 1], true),
      (fours + [4, 3], true),
      (fours + [4, 4], false),
    ] {
      // Each cell has two points.
      write_file("scan", fixtures.as_text(runs_of(lengths)).repeat(2))
      for options in divisions {
        expect run_command("find scan {options}").stderr == sparse_warning.repeat(Int(is_sparse))
      }
    }
  })
}

test "any scan is called sparse just if the plain version says so, however the work is divided" (
  seed: u64,
) with scenarios {
  var rng = random.new(seed)
  var points = runs_of(List.filled_by(rng.between(26, 40), _ => rng.between(1, 7)))
  rng.shuffle(edit points)
  (west, east) = (rng.between(-15, -10) * 250, rng.between(8, 24) * 250)
  with_tool(() => {
    write_file("scan", fixtures.as_text(points))
    for optional_area in [none, some(Area { west, south: 250, east, north: 6250 })] {
      is_sparse = model.is_sparse(model.canopy_of(points, 500), 500, optional_area)
      within = if optional_area is some(area) { "--area {area}" } else { "" }
      for options in divisions[..] + ["--elevations"] {
        result = run_command("find scan {within} {options}")
        expect result
          == CommandResult { ..listing(""), stderr: sparse_warning.repeat(Int(is_sparse)) }
      }
    }
  })
}

test "a scan of low elevations gets a warning, with advice that works" with scenarios {
  with_tool(() => {
    expect find_in("0.2 0.2 100\n1.2 1.2 120\n", "") == CommandResult {
      stdout: "x,y,height\n0.250,0.250,100.00\n1.250,1.250,120.00\n",
      stderr: elevations_warning,
    }

    expect run_command("find scan --elevations") == listing("1.250,1.250,20.00\n")
  })
}

test "a low point goes by its rounded height, whether vectors or plain code read it"
    with scenarios {
  (height, is_low) = each(
    ("2", false),
    ("1.995", false),
    ("1.9946", false),
    ("1.9944", true),
    ("199e-2", true),
    ("-30", true),
  )
  with_tool(() => {
    others = "1 1 20\n".repeat(each(0, 20))
    expect find_in("{others}1 1 {height}\n{others}", "").stderr
      == elevations_warning.repeat(Int(not is_low))
  })
}

test "any scan looks like elevations just if the plain version says so, whatever the area" (
  seed: u64,
) with scenarios {
  var rng = random.new(seed)
  var points = List.filled_by([0, 1, 17, 600][rng.below(4)], _ => Point {
    x: rng.below(4000),
    y: rng.below(4000),
    height: u16(200 + rng.below(3) * 900),
  })

  // The last may be too far from the others to have a place in a block.
  if rng.below(4) > 0 {
    x = [0, 90_000, 900_000_000][rng.below(3)]
    points.push(Point { x, y: 0, height: u16([0, 199, 200][rng.below(3)]) })
  }

  rng.shuffle(edit points)
  noise = Record.of_point(fixtures.origin, class: 7)
  expected = elevations_warning.repeat(Int(model.looks_like_elevations(points)))
  with_tool(() => {
    for contents in [
      concat(["# a note\n", fixtures.as_text(points)]),
      LasFile { records: points.map(point => Record.of_point(point)) + [noise] }.bytes(),
    ] {
      write_file("scan", contents)
      for options in divisions[..] + ["--area 1,1,3,3", "--area -99,-99,-90,-90"] {
        result = run_command("find scan {options}")
        expect result.exit_code == 0 and result.stderr == expected
      }

      expect run_command("find scan --elevations").stderr == ""
    }
  })
}

test "a run can have two warnings, and one that fails has none" with scenarios {
  with_tool(() => {
    posts = List.filled_by(100, index => "{index} 0 100\n").join("")
    expect find_in(posts, "-o trees.csv")
      == CommandResult { stderr: elevations_warning + sparse_warning }
    expect find_in("{posts}1 2\n", "")
      == refusal(1, "line 101: expected three numbers: x, y and a height")
  })
}
