import ./beam { Bearing }
import ./helpers { judged }

const east = Aim { azimuth: 90, elevation: 0.5, start: 1000, step: 250 }

// Adds a beam of empty cells, and returns whether it was kept.
fn Sweep.offer(edit self, aim: Aim, size: Size = 1) -> Bool {
  (kept, skipped) = (@beams.size, @skipped)
  @add(Beam { aim, limit: 25, speeds: List.filled(size, none) }, List.filled(size, Cell.empty))
  expect @beams.size + @skipped == kept + skipped + 1
  @beams.size > kept
}

fn toward(azimuth: Bearing) -> Aim { Aim { ..east, azimuth } }

test "a beam is kept with its reply's trusted speeds" {
  var sweep = Sweep()
  (beam, cells) = judged("30 . -20? 1.5")
  sweep.add(beam, cells)
  expect sweep.beams == [KeptBeam { azimuth: 90, limit: 25, speeds: [30, none, none, 1.5] }]
}

test "beams are kept clockwise from north, and only the first at each azimuth" {
  var sweep = Sweep()
  azimuths: List<Bearing> = [90, 360, 359.999999, 0, 45, 90, 360]
  for at, azimuth in azimuths { _ = sweep.offer(toward(azimuth), size: at + 1) }

  expect sweep.beams.map(kept => kept.speeds.size) == [2, 5, 1, 3]
  expect sweep.beams[0].azimuth == 0
}

test "a beam has to line up with the first that was kept" {
  var sweep = Sweep()
  expect sweep.offer(toward(100))
  expect sweep.offer(Aim { ..toward(10), elevation: 0.2 })
  expect sweep.offer(Aim { ..toward(5), elevation: 0.8 })
  expect not sweep.offer(Aim { ..east, elevation: 0.800001 })
  expect not sweep.offer(Aim { ..east, elevation: 0.199999 })
  expect not sweep.offer(Aim { ..east, start: 1000.000001 })
  expect not sweep.offer(Aim { ..east, step: 249.999999 })
  expect sweep.offer(east)
}

test "a sweep holds 1,500 beams" {
  var sweep = Sweep()
  for at in 0..1502 { expect sweep.offer(toward(Number.units(at))) == (at < 1500) }
}

test "a sweep holds 1,500,000 cells, counting empty ones" {
  var sweep = Sweep()
  for at in 0..366 { expect sweep.offer(toward(Number.units(at)), size: 4096) }

  expect not sweep.offer(toward(0), size: 864)
  expect not sweep.offer(east, size: 865)
  expect sweep.offer(east, size: 864)
  expect not sweep.offer(toward(91))
}
