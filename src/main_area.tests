// The command with --area.
import server/scenarios { run_command }
import ./command { classed_patch, find_in, listing, refusal, warned_listing, with_tool }
import ./echo { Echo }
import ./fixtures

const four_pines = "512010.25 6710010.25 18.2\n512560.25 6710570.25 21.4\n512540.25 6710530.25 19.75\n513900.25 6711900.25 17\n"

test "--area lists just the trees in a rectangle, with its west and south sides" with scenarios {
  with_tool(() => {
    expect find_in(four_pines, "--area 512500,6710500,512600,6710600")
      == warned_listing("512540.250,6710530.250,19.75\n512560.250,6710570.250,21.40\n")
    expect find_in(
      "100.25 150.25 11\n200.25 150.25 12\n150.25 100.25 13\n150.25 200.25 14\n",
      "--area 100.25,100.25,200.25,200.25",
    ) == warned_listing("150.250,100.250,13.00\n100.250,150.250,11.00\n")
    expect find_in(
      "-50.25 -40.25 9.5\n50.25 -40.25 10\n-50.25 -140.25 11\n-900.25 700.25 12\n",
      "--area -1000000000,-80.5,-0.001,1000000000",
    ) == warned_listing("-50.250,-40.250,9.50\n-900.250,700.250,12.00\n")
    expect find_in(
      "50.25 50.25 120\n50.25 50.25 135\n1050.25 1050.25 840\n1050.25 1050.25 861.5\n",
      "--area 1000,1000,1100,1100 --elevations",
    ) == listing("1050.250,1050.250,21.50\n")
  })
}

test "--area goes by a tree's listed position, and not by that of its points" with scenarios {
  with_tool(() => {
    expect find_in("10.4 10.1 21\n", "--area 10.25,10.25,10.251,10.251")
      == warned_listing("10.250,10.250,21.00\n")
    expect run_command("find scan --area 10.3,10,10.5,10.5") == warned_listing("")
    expect run_command("find scan --area 10,10,10.5,10.2") == warned_listing("")

    // The middle of a cell that's 3 mm wide is listed half a millimeter short.
    expect find_in("0 0 21\n", "--cell 0.003 --area 0,0,0.002,0.002")
      == warned_listing("0.001,0.001,21.00\n")
    expect run_command("find scan --cell 0.003 --area 0.002,0,1,1") == warned_listing("")
  })
}

test "a crown that's cut by the area's side is listed only where its top is" with scenarios {
  with_tool(() => {
    slope = List
      .filled_by(40, cell => "{500 * cell}e-3 0 {30 - (cell - 30).abs() / 2}.{5 - cell % 2 * 5}\n")
      .join("")
    whole = find_in(slope, "")
    expect whole.stdout.lines().size == 2
    expect run_command("find scan --area 0,0,10,1") == warned_listing("")
    expect run_command("find scan --area 10,0,16,1") == whole
  })
}

test "an area with no trees gives just the header" with scenarios {
  with_tool(() => {
    expect find_in(four_pines, "--area 0,0,100,100") == warned_listing("")
    expect run_command("find scan --area 512100,6710100,512200,6710200") == warned_listing("")
    expect run_command("find scan --area 0,0,100,100 --elevations") == listing("")
    expect run_command("find empty --area 0,0,100,100") == listing("")
  })
}

test "--stats counts only the listed trees" with scenarios {
  with_tool(() => {
    // The second pine is just outside the area.
    result = find_in("1.2 1.2 20\n5.2 1.2 21\n900 900 22\n", "--area 0,0,5,5 --stats")
    expect result.stdout == "x,y,height\n1.250,1.250,20.00\n"
    expect result.stderr.starts_with("points: 3\ntrees: 1\n")
  })
}

test "if --area is given twice, only the last counts" with scenarios {
  with_tool(() => {
    result = find_in(
      "0.2 0.2 0\n2.2 2.2 20\n11.2 11.2 21\n15.2 11.2 22\n",
      "--area 0,0,5,5 --area 10,10,15,15 --stats",
    )
    expect result.exit_code == 0 and result.stdout == "x,y,height\n11.250,11.250,21.00\n"
    expect result.stderr.starts_with("points: 4\ntrees: 1\n")
  })
}

test "an area that misses the scan gets no warning" with scenarios {
  with_tool(() => {
    expect run_command("find grove --area 900,900,999,999") == listing("")
  })
}

test "an --area that isn't a rectangle is refused by name" with scenarios {
  with_tool(() => {
    for area in [
      "512500,6710500,512500,6710600", "512500,6710500,512600", "0,0,1,1.0001", "0,0,2e9,1", "",
    ] {
      result = find_in(four_pines, "--area {area}")
      expect result.exit_code == 2 and result.stdout == "" and result.stderr.contains("--area")
    }
  })
}

test "the errors and the warning are the whole scan's, whatever the area" with scenarios {
  with_tool(() => {
    expect find_in("50.25 50.25 15\n9000.25 9000.25 tall\n", "--area 0,0,100,100")
      == refusal(1, "line 2: expected three numbers: x, y and a height")
    for (rest, options) in [
      ("900 900 601\n", ""),
      ("2e9 900 20\n", ""),
      ("900 900 2", ""),
      ("900 900 -9999\n", "--elevations"),
      ("900 900 0\n900 900 601\n", "--elevations"),
    ] {
      whole = find_in("50.25 50.25 15\n{rest}", options)
      expect whole.exit_code == 1 and run_command("find scan --area 0,0,100,100 {options}") == whole
    }

    roof = List.filled_by(3, index => Echo { x: 20_000 + index, y: 0, elevation: 130_000 })
    for count in [0, 3] {
      whole = find_in(fixtures.echoes_as_file(classed_patch + roof[..count]), "--elevations")
      expect whole.stderr.contains("left out 3 points") == (count > 0)
      for area in ["1,2,2,3", "15,-5,25,5", "-9,-9,99,99", "900,900,901,901"] {
        result = run_command("find scan --elevations --area {area}")
        expect result.exit_code == 0 and result.stderr == whole.stderr
      }
    }
  })
}

test "the rest of the estate's tiles don't count toward the limit" with scenarios {
  with_tool(() => {
    posts = List.filled_by(8000, index => "{index % 100 * 128} {index / 100 * 128} 20\n").join("")
    expect find_in(posts, "-m 12M").stderr.contains("tiles that there's room for")
    result = run_command("find scan -m 12M --area 100,100,300,200 --stats")
    expect result.stdout == "x,y,height\n128.250,128.250,20.00\n256.250,128.250,20.00\n"
    expect result.stderr.contains("\ntiles with points: 2\n")
  })
}
