// The command with --elevations.
import server/scenarios { CommandResult, run_command }
import ./command {
  classed_patch, find_in, las_in_256ths, listing, refusal, sparse_warning, with_tool,
}
import ./echo { Echo }
import ./fixtures

test "with --elevations, trees are measured from the lowest points" with scenarios {
  with_tool(() => {
    expect find_in(
      "x,y,elevation\n0.2,0.2,-500\n1.2,1.2,-478.6\n3.2,3.2,-499.9\n900000.2,800000.2,8982.5\n900002.2,800002.2,9000\n",
      "--elevations --memory 64M",
    ) == CommandResult { stdout: "x,y,height\n1.250,1.250,21.40\n900002.250,800002.250,17.50\n" }

    expect find_in(
      "1.5 1.5 100\n6.5 1.5 102\n3.9 2.1 120.003\n1.5 6.5 101\n6.5 6.5 105\n",
      "--elevations --cell 1 --patch 4 --smooth 0 --tile 2",
    ) == CommandResult { stdout: "x,y,height\n3.500,2.500,19.04\n" }

    expect find_in(
      "2.5 2.5 -195\n-2.5 2.5 -199\n-0.1 -1.9 -179.997\n2.5 -2.5 -198\n-2.5 -2.5 -200\n",
      "--elevations --cell 1 --patch 4 --smooth 0",
    ) == CommandResult { stdout: "x,y,height\n-0.500,-1.500,19.04\n" }

    expect find_in(
      "1.5 1.5 700\n2.5 0.5 721\n4.5 1.5 703\n4.5 0.5 722\n",
      "--elevations --cell 1 --patch 3 --smooth 0 --radius 3",
    ) == CommandResult { stdout: "x,y,height\n2.500,0.500,20.00\n" }
  })
}

test "trees are measured from classed ground, with a warning for points that are near none"
    with scenarios {
  with_tool(() => {
    roof = List.filled_by(1200, index => Echo { x: 20_000 + index, y: 0, elevation: 130_000 })
    for (count, noun) in [(0, ""), (1, "point"), (1200, "points")] {
      warning = "treetops: warning: left out {count} {noun} with no ground nearby, so try a larger --patch\n"
      expect find_in(fixtures.echoes_as_file(classed_patch + roof[..count]), "--elevations")
        == CommandResult {
          stdout: "x,y,height\n1.250,2.250,19.50\n",
          stderr: warning.repeat(min(count, 1)),
        }
    }

    expect run_command("find scan --elevations --patch 256 --tile 4")
      == CommandResult { stdout: "x,y,height\n20.250,0.250,29.50\n1.250,2.250,19.50\n" }
  })
}

test "classed ground is found in a LAS file that doesn't count in millimeters" with scenarios {
  scan = las_in_256ths([
    ([64, 64, 25_600], 2),
    ([832, 64, 25_856], 2),
    ([832, 832, 24_320], 1),
    ([320, 576, 30_720], 5),
    ([5184, 64, 32_000], 5),
  ])
  with_tool(() => {
    expect find_in(scan, "--elevations") == CommandResult {
      ..listing("1.250,2.250,19.50\n"),
      stderr: "treetops: warning: left out 1 point with no ground nearby, so try a larger --patch\n",
    }
  })
}

test "one false low point spoils an unclassed scan's ground" with scenarios {
  with_tool(() => {
    expect find_in("0.2 0.2 100\n1.2 1.2 120\n2.2 2.2 0\n", "--elevations")
      == listing("0.250,0.250,100.00\n1.250,1.250,120.00\n")
  })
}

test "a classed rock face and an unclassed slope of 45 degrees give short trees" with scenarios {
  is_rock_face = each(true, false)
  bare = List.filled_by(24 * 8, cell => {
    (x, y) = (cell % 24 * 500 + 250, cell / 24 * 500 + 250)
    rise = if is_rock_face { 6000 * Int(x >= 6000) } else { x }
    Echo { x, y, elevation: 100_000 + rise, is_ground: is_rock_face }
  })

  with_tool(() => {
    result = find_in(fixtures.echoes_as_file(bare), "--elevations")
    heights = result.stdout.lines()[1..].filter_map(line => line.split(',').last()?.to_float())
    expect not heights.is_empty() and heights.all(height => height < 4.0) and result.stderr == ""
  })
}

test "a scan of elevations that's out of range or malformed gives no list" with scenarios {
  with_tool(() => {
    expect find_in("0.2 0.2 840\n1.2 1.2 861.4\n50 50 -9999\n", "--elevations")
      == refusal(1, "line 3: an elevation is below -500 m or above 9,000 m")
    expect find_in("0.2 0.2 840\n1.2 1.2 1440.001\n", "--elevations")
      == refusal(1, "at x 1.200, y 1.200: a height is over 600 m from the ground")
    expect find_in("0.2 0.2 840\n1,5 2,5 861,3\n", "--elevations")
      == refusal(1, "line 2: expected three numbers: x, y and a height")
    expect find_in("y,x,elevation\n1,2,840\n", "--elevations")
      == refusal(1, "line 1: the first three columns have to be x, y and height")
    expect find_in("1 2 840\n1 2 86", "--elevations") == find_in("1 2 84\n1 2 8", "")
    expect run_command("find empty --elevations") == CommandResult { stdout: "x,y,height\n" }
  })
}

test "only the message for a height that's out of range suggests --elevations" with scenarios {
  with_tool(() => {
    expect find_in("0.2 0.2 840\n1.2 1.2 861.4\n", "") == refusal(
      1,
      "line 1: a height is over 600 m from the ground. If the scan has elevations, add --elevations",
    )
    for options in ["", "--elevations"] {
      expect find_in("2e9 0.2 21.4\n", options)
        == refusal(1, "line 1: a coordinate is beyond 1e9 m")
    }
  })
}

test "--patch has to be from 1 to 256, and needs --elevations" with scenarios {
  with_tool(() => {
    result = find_in("0.2 0.2 0\n1.2 1.2 21.4\n", "--patch 8")
    expect result.exit_code == 2
      and result.stdout == ""
      and result.stderr.contains("is only for use with --elevations")
    for (patch, exit_code) in [("0", 2), ("1", 0), ("256", 0), ("257", 2), ("1.5", 2)] {
      expect run_command("find scan --elevations --patch {patch}").exit_code == u8(exit_code)
    }
  })
}

test "a ground that doesn't fit is refused, with advice that works" with scenarios {
  with_tool(() => {
    posts = List.filled_by(2000, index => "{index % 50 * 32} {index / 50 * 32} 840\n").join("")
    expect find_in(posts, "--elevations -m 12M")
      == refusal(2, "there's no room for the ground, so raise --memory or --patch")
    expect run_command("find scan --elevations -m 12M --patch 16")
      == CommandResult { stdout: "x,y,height\n", stderr: sparse_warning }
  })
}
