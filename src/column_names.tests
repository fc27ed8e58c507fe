test "names that are in order, or that mean nothing, are accepted" {
  lines = [
    "x,y,height,z",
    "a,b,c",
    "x y",
    "z,y,z",
    ",,z",
    "a,y",
    "\"X\",\"Y\",\"Z\"",
    "//X Y Z",
    "X (m)\tY [m]  Elevation (m)",
    "x(m) y(m) z(m)",
    "(y) (x) (z)",
    "yx xy zone",
    "höhe,y,z",
    "x y z,class,height",
    "x\t\tz",
    "x\t(m)\ty\t(m)\tz",
  ]
  expect are_in_order(each(lines))
}

test "names that are out of order are refused" {
  lines = [
    "id,x,y,z", ",x,y,z", "x,,y,z", "y,x,height", "NORTHING EASTING", "x y intensity z", "z",
    "x,y,class,Elevation", "x y,z", "(y),(x),(z)", "x,(m),y,z", "// x y z", "Y_m X_m", " \tx y z",
    "x\t \ty\tz",
  ]
  expect not are_in_order(each(lines))
}
