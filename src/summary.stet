// What a pass finds in the points that it reads. The parts of a scan add up to the same summary in
// any order, wherever the scan was cut.

pub data Summary {
  // It's of the points as the file has them, including any that were then left out. Every pass has
  // to get the same one, since a file can change and keep its size and time.
  checksum: u32 = 0,

  // How many points the ground was worked out from. Only the survey counts these.
  gauged: Int = 0,

  // How many were cropped away. That doesn't include those that have no ground.
  outside: Int = 0,

  // A low point counts wherever it is, but is only looked for in a scan of heights.
  has_low_point: Bool = false,
}

pub fn Summary.add(edit self, part: Summary) {
  @checksum +%= part.checksum
  @gauged += part.gauged
  @outside += part.outside
  @has_low_point = @has_low_point or part.has_low_point
}
