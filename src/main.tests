// The command's options and output. Each of the main_*.tests files has another of its topics.
import server/scenarios {
  CommandResult, check_all_or_nothing, read_file, read_file_bytes, run_command, write_file,
}
import ./command { find_in, grove, listing, refusal, with_tool }

const listed = "x,y,height\n-20.250,-0.250,17.25\n127.750,10.250,21.40\n"

test "trees are listed from south to north, however the work is divided" with scenarios {
  with_tool(() => {
    for options in ["", "--tile 4 -j 3", "-m 12M -j 1", "--spill ."] {
      expect run_command("find grove {options}") == CommandResult { stdout: listed }
    }

    expect run_command("find empty") == CommandResult { stdout: "x,y,height\n" }
  })
}

test "a tree whose top ties across the corner of four tiles is listed once" with scenarios {
  with_tool(() => {
    expect find_in(
      "128.2 128.2 21.4\n127.8 128.2 21.4\n128.2 127.8 21.4\n127.8 127.8 21.4\n140 140 0\n",
      "",
    ) == listing("127.750,127.750,21.40\n")
  })
}

test "--min-height, --cell, --smooth and --radius change what counts as a tree" with scenarios {
  with_tool(() => {
    expect run_command("find grove --min-height 1.5").stdout.contains("\n3.250,4.250,1.50\n")
    expect run_command("find grove --min-height 1.51").stdout == listed
    expect run_command("find grove --cell 100 --smooth 0 --radius 2").stdout
      == "x,y,height\n-50.000,-50.000,17.25\n150.000,50.000,21.40\n"
    expect run_command("find grove --cell 100 --smooth 0 --radius 3").stdout
      == "x,y,height\n150.000,50.000,21.40\n"
  })
}

test "a made-up estate gives the same list in either order" with scenarios {
  with_tool(() => {
    expect run_command("plant -o flown --width 12") == CommandResult {}
    expect run_command("plant -o shuffled --width 12 --shuffled") == CommandResult {}
    result = run_command("find flown --tile 8")
    expect result.stdout.lines().size > 12 and run_command("find shuffled --tile 8") == result
  })
}

test "plant replaces an existing file" with scenarios {
  with_tool(() => {
    expect run_command("plant -o grove --width 1") == CommandResult {}
    expect read_file_bytes("grove") is some(bytes) and bytes.starts_with("LASF")
  })
}

test "--out saves the list, and --stats reports on the run" with scenarios {
  with_tool(() => {
    result = run_command("find grove -o trees.csv --stats -j 2")
    expect result.stdout == "" and result.stderr.starts_with("points: 6\ntrees: 2\nworkers: 2\n")
    expect read_file("trees.csv") == listed
  })
}

test "whatever fails, a saved list is complete" with scenarios {
  with_tool(() => check_all_or_nothing("find grove -o trees.csv -j 2"))
}

test "whatever fails with --elevations, a saved list is complete" with scenarios {
  with_tool(() => check_all_or_nothing("find grove -o trees.csv -j 2 --elevations"))
}

test "options that can't work are refused" with scenarios {
  with_tool(() => {
    expect run_command("find grove -m 1M") == refusal(2, "--memory has to be at least 12M")
    for options in [
      "-o ./grove", "-m lots", "--tile 100", "--tile 1", "--cell 0", "--smooth 16", "--radius 0",
      "-j 0", "--min-height 601",
    ] {
      result = run_command("find grove {options}")
      expect result.exit_code == 2 and result.stdout == ""
    }

    expect read_file("grove") == grove
  })
}

test "--out can't name the scan, which is left as it was" with scenarios {
  with_tool(() => {
    result = run_command("find grove -o ./grove")
    expect result.exit_code == 2 and result.stdout == "" and result.stderr.contains("overwrite")
    expect read_file("grove") == grove
  })
}

test "an output that can't be written is reported before the scan is read" with scenarios {
  with_tool(() => {
    expect run_command("find bad -o lost/trees.csv")
      == refusal(1, "\"lost/trees.csv\": no such file or folder")
  })
}

test "a spill folder that can't be written is reported before the scan is read" with scenarios {
  with_tool(() => {
    write_file("prose", "1 2 30\nnot a point\n")
    for name in ["prose", "grove", "empty"] {
      expect run_command("find {name} --spill nowhere")
        == refusal(1, "\"nowhere\": no such file or folder")
    }
  })
}
