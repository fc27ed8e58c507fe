// Which scans the command reads, and which it refuses.
import server/scenarios { read_file, run_command, write_file }
import ./command { find_in, las_in_256ths, listing, refusal, warned_listing, with_tool }
import ./grid { Point }
import ./las_files { LasFile, Record }

// Nothing is printed or saved, however the work is divided.
fn expect_refused(contents: Str, message: Str) {
  write_file("scan", contents)
  for options in ["", "-j 1", "-m 12M", "-o trees.csv"] {
    expect run_command("find scan {options}") == refusal(1, message)
  }

  expect read_file("trees.csv") is none
}

type LasEnding = projection | waveforms | no_extended_records | points

// It has one pine, this far east and north of the origin, and some ground.
fn pine_as_las(mm: Int, ending: LasEnding) -> List<u8> {
  var file = LasFile {
    records: [
      Record.of_point(Point { x: mm, y: mm, height: 2000 }),
      Record.of_point(Point { x: mm, y: mm + 5000, height: 0 }, class: 2),
    ],
  }

  if ending == :waveforms { (file.minor, file.format) = (3, 4) }
  var bytes = file.bytes()
  match ending {
    :points => {}
    :projection => las_files.add_extended_records(edit bytes, [concat(["PROJCS[]"])])
    :waveforms => las_files.add_waveforms(edit bytes, [9; 100])
    :no_extended_records => las_files.add_extended_records(edit bytes, [])
  }

  bytes
}

test "text can have a byte order mark, CR LF, exponents and heights at the limits" with scenarios {
  with_tool(() => {
    expect find_in(
      "\u{feff}x,y,z\r\n32512000.2,6.71e6,1.995\r\n32512010.2,6710000,1.994\r\n-0.001,-0.5,600\r\n20,20,-600\r\n",
      "",
    ) == listing("-0.250,-0.250,600.00\n32512000.250,6710000.250,2.00\n")
  })
}

test "a scan that can't be read gives no list" with scenarios {
  with_tool(() => {
    expect run_command("find bad")
      == refusal(1, "line 2: expected three numbers: x, y and a height")
    expect run_command("find lost") == refusal(1, "\"lost\": no such file or folder")
  })
}

test "a text scan that doesn't end with a line break gives no list" with scenarios {
  with_tool(() => {
    for contents in [
      "1 2 30\n14 5 2",
      "1 2 30 9\r\n14 5 21.4 9\r",
      "1 2 30\n# a note",
      "1 2 30\n ",
      "x,y,z",
    ] {
      expect_refused(
        contents,
        "the scan doesn't end with a line break, so it may have been cut short. If it's whole, add a line break",
      )
    }
  })
}

test "a text scan whose first line names its columns out of order gives no list" with scenarios {
  with_tool(() => {
    for contents in [
      "Northing,Easting,Height\n6710020,512010,21.4\n",
      "x,y,intensity,z\n10,20,180,21.4\n",
      "x y intensity z\n10 20 180 21.4\n",
      ",x,y,z\n0,10,20,21.4\n",
      "id,x,y,z\n",
    ] {
      expect_refused(contents, "line 1: the first three columns have to be x, y and height")
    }
  })
}

test "names that are in order, or in a comment, leave the columns as they are" with scenarios {
  with_tool(() => {
    write_file(
      "units",
      "//X (m)\tY (m)\tHeight (m)\tZ (m)\r\n1\t2\t30\t170\r\n14\t5\t21.4\t162.4\r\n",
    )
    expect run_command("find units") == warned_listing("1.250,2.250,30.00\n14.250,5.250,21.40\n")

    write_file("comment", "# y,x,height\n10,20,21.4\n")
    expect run_command("find comment") == warned_listing("10.250,20.250,21.40\n")
  })
}

test "an empty field between tabs never shifts the columns" with scenarios {
  with_tool(() => {
    expect_refused(
      "x\ty\tz\tintensity\n10\t20\t\t180\n",
      "line 2: a tab marks an empty field before the third number",
    )
    expect_refused(
      "\tx\ty\tz\n0\t10\t20\t21.4\n",
      "line 1: the first three columns have to be x, y and height",
    )
    expect find_in(
      "x\ty\tz\t\tclass\n\t\t\n\t# ground next\n  0 \t 0 \t0\t\n10\t20\t21.4\t\t5\n",
      "",
    ) == listing("10.250,20.250,21.40\n")
  })
}

test "LAS files that have been joined or cut give no list" with scenarios {
  ending = each(LasEnding.all)
  with_tool(() => {
    (first, second) = (pine_as_las(1250, ending), pine_as_las(50_250, ending))
    expect find_in(first, "") == listing("1.250,1.250,20.00\n")
    for contents in [first + second, copy first[..first.size - 1]] {
      result = find_in(contents, "")
      expect result.exit_code == 1 and result.stdout == ""
      expect result.stderr.contains("may have been cut or joined")
    }
  })
}

test "a LAS point that's too tall is reported by its number, unless it's noise" with scenarios {
  scan = las_in_256ths([([64, 64, 0], 2), ([64, 64, 196_608], 7), ([320, 320, 196_608], 5)])
  with_tool(() => {
    expect find_in(scan, "") == refusal(
      1,
      "point 3: a height is over 600 m from the ground. If the scan has elevations, add --elevations",
    )
  })
}

test "buildings and power lines aren't listed, and don't hide a pine" with scenarios {
  // A pine under a wire, a building, a pylon and the ground.
  records = [
    (1250, 1250, 1200, 5),
    (2250, 1250, 2500, 14),
    (30_250, 1250, 800, 6),
    (60_250, 1250, 3100, 15),
    (5250, 5250, 0, 2),
  ].map(((x, y, height, class)) => Record.of_point(Point { x, y, height: u16(height) }, u8(class)))
  with_tool(() => {
    expect find_in(LasFile { records }.bytes(), "") == listing("1.250,1.250,12.00\n")
    expect run_command("find scan --elevations --patch 16") == listing("1.250,1.250,12.00\n")
  })
}
