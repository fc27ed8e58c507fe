// Runs the real main on a simulated machine, for main.tests and the other main_*.tests.
import server/scenarios { CommandResult, run_command, write_file }
import ./echo { Echo }
import ./las_files { LasFile, Record }
import ./main

// Two pines and a shrub. The first pine has two equal returns, one on each side of a tile border.
pub const grove = """
  128.2 10.1 21.4
  3.1 4.2 1.5
  127.8 10.1 21.4
  -20.3 -0.1 17.25
  128.7 10.1 19
  127.3 10.1 19

  """

// A patch with two ground points, an unclassed one below them and a treetop.
pub const classed_patch = [
  Echo { x: 200, y: 200, elevation: 100_000, is_ground: true },
  Echo { x: 3700, y: 200, elevation: 101_001, is_ground: true },
  Echo { x: 3700, y: 3700, elevation: 95_000 },
  Echo { x: 1200, y: 2200, elevation: 120_000 },
]

pub const sparse_warning = "treetops: warning: the scan is sparse, so some of these trees may be false. Try a larger --cell\n"

pub const elevations_warning =
  "treetops: warning: no point is under 2 m. If the scan has elevations, add --elevations\n"

// A LAS file that counts in 256ths of a meter. Each point comes with its class.
pub fn las_in_256ths(points: [([Int; 3], u8)]) -> List<u8> {
  records = points.map(((stored, class)) => Record { stored, mark: :class(class) })
  LasFile { minor: 2, format: 0, points_start: 256, scales: [1.0 / 256.0; 3], records }.bytes()
}

pub fn with_tool(scene: fn()) {
  files: [(Str, [u8]); 3] = [("grove", grove), ("empty", ""), ("bad", "1 2 3\n4 5\n")]
  scenarios.run(main.main, autostart: false, settings: ["STET_CORES=3"], files: files, scene)
}

pub fn find_in(contents: [u8], options: Str) -> CommandResult {
  write_file("scan", contents)
  run_command("find scan {options}")
}

pub fn listing(lines: Str) -> CommandResult { CommandResult { stdout: "x,y,height\n{lines}" } }

// The same, for a scan of heights that has nothing near the ground.
pub fn warned_listing(lines: Str) -> CommandResult {
  CommandResult { ..listing(lines), stderr: elevations_warning }
}

pub fn refusal(exit_code: u8, message: Str) -> CommandResult {
  CommandResult { exit_code, stderr: "treetops: {message}\n" }
}
