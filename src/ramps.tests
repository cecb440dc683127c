import ./helpers { paper_of, table_of }

test "a ramp runs from end to end in steps of one" (ramp: Ramp) {
  colors = ramp.colors()
  expect colors.first() == ramp.from and colors.last() == ramp.to
  for i in 1..colors.size { expect distance(colors[i - 1], colors[i]) == 1 }
}

test "each ink follows its own straight line" {
  expect Ramp { from: cmyk(0, 9, 7, 255), to: cmyk(4, 8, 7, 253) }.colors().map(color => "{color}")
    == ["0,9,7,255", "1,9,7,255", "2,9,7,254", "3,8,7,254", "4,8,7,253"]
}

test "a ramp reads back as it was written" (ramp: Ramp) { expect Ramp.read("{ramp}") == ramp }

expect Ramp.read("1,2,3,4") is none and Ramp.read("1,2,3,4:1,2,3,4:1,2,3,4") is none

test "the old limiter's band is found" {
  ramp = Ramp { from: cmyk(125, 128, 128, 255), to: cmyk(131, 128, 128, 255) }
  jumps = ramp.jumps(paper_of(612), table_of([(0, 0), (255, 255)]))
  expect jumps.by_old == Jump { size: 12, at: cmyk(129, 128, 128, 255) }
  expect jumps.by_new.size == 1
}

test "a cliff in the table shows up as a jump" {
  ramp = Ramp { from: cmyk(190, 190, 190, 0), to: cmyk(210, 210, 210, 0) }
  jumps = ramp.jumps(paper_of(450), table_of([(0, 0), (199, 0), (200, 40), (255, 40)]))
  expect jumps.by_new == Jump { size: 40, at: cmyk(200, 200, 200, 0) }
}

test "of jumps that tie, the first is reported" {
  colors = Ramp { from: cmyk(0, 0, 0, 0), to: cmyk(0, 0, 0, 4) }.colors()
  printed = [
    cmyk(0, 0, 0, 0),
    cmyk(2, 0, 0, 0),
    cmyk(2, 7, 0, 0),
    cmyk(2, 7, 7, 0),
    cmyk(2, 0, 7, 0),
  ]
  expect largest_jump(colors, printed) == Jump { size: 7, at: cmyk(0, 0, 0, 2) }
}

test "a ramp of one color has no jump" (color: Color, paper: Paper) {
  jumps = Ramp { from: color, to: color }.jumps(paper, table_of([(0, 0), (255, 255)]))
  expect jumps.by_old.size == 0 and jumps.by_new.size == 0
}

test "a gentle table leaves no jump above 5" (ramp: Ramp, paper: Paper, traded: Amount) {
  expect ramp.jumps(paper, table_of([(0, 0), (255, traded)])).by_new.size <= 5
}

test "the standard ramps lead from white, black and each pair of solid inks into the dark" {
  expect standard.map(each => "{each.name} {each.ramp}") == [
    "white to pure black 0,0,0,0:0,0,0,255",
    "white to mixed black 0,0,0,0:255,255,255,0",
    "white to all four 0,0,0,0:255,255,255,255",
    "pure black to all four 0,0,0,255:255,255,255,255",
    "red to all four 0,255,255,0:255,255,255,255",
    "green to all four 255,0,255,0:255,255,255,255",
    "blue to all four 255,255,0,0:255,255,255,255",
  ]
}
