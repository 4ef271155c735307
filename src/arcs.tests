test middle {
  90, 91           => 90.5
  359.5, 0.5       => 0
  350, 20          => 5
  359.999999, 0    => 359.999999
  0.000001, 0.0001 => 0.00005
}

test width {
  1, 20_750 => 362
  2, 20_500 => 716
  30, 0     => 0
}

test "a width that's a hair from half a meter is rounded the right way" {
  expect width(2.002153, 560_107.866142) == 19_573
  expect width(2.001437, 571_272.504742) == 19_955
}

test "a width is what floats give, to the nearest meter" (arc: Arc, range: Range) {
  expect (F64(width(arc, range)) - F64(range) * F64(arc).to_radians()).abs() < 0.500001
}

test "the widest arc fits, and no larger one does" (range: Range, max_width: Width) {
  arc = widest(range, max_width)
  expect arc <= 30 and Number(width(arc, range)) <= max_width
  expect arc == 30 or Number(width(arc + 0.000001, range)) > max_width
}
