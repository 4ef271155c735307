// One round of weighing. It sets the noise aside, holds a ballot on the other values, and lets the
// short runs overrule that.
import ./ballot { Choice }
import ./beam { Beam, Cell, Limit, Number, Speed, folded, is_restored, max_speed }
import ./evidence
import ./noise
import ./runs
import ./scene { Scene }
import ./wrapping

// Flags each value that has no settled fold, and restores the others.
pub fn judge(scene: Scene) -> List<Cell> {
  claim is_faithful(result, scene.beam)
  claim every at, cell in result { is_marked_truly(cell, scene, at) }
  claim every at, fold in settled_folds(scene) {
    if fold is none { result[at] is not :trusted(_, _) }
  }

  claim restores_if_plain(result, scene)

  folds = settled_folds(scene)
  cells = List.filled_by(scene.beam.speeds.size, at => verdict(scene, at, folds[at]))
  prove every choice: Choice {
    if is_plain(scene, choice.folds) {
      is_restored(cells, scene.beam, choice.folds) and runs.is_all_smooth(cells, scene.beam)
    }
  }

  if cells.any(cell => cell is :flagged(_)) { return cells }  // Its corrections won't be used.

  // A short run outranks the ballot.
  restored = runs.restored_folds(scene.beam, cells)
  List.filled_by(cells.size, at => {
    if restored[at] is none { cells[at] } else { verdict(scene, at, restored[at]) }
  })
}

// Noise takes no part in the ballot, so the cells on its two sides are linked across it.
pub fn settled_folds(scene: Scene) -> List<Int?> {
  claim result.size == scene.beam.speeds.size
  claim result == hold_ballot(scene.without(noise.find(scene.beam, scene.profile)))
  claim every at, speed in scene.beam.speeds {
    if speed is none or noise.find(scene.beam, scene.profile)[at] { result[at] is none }
  }

  claim settles_if_plain(result, scene)

  voters = scene.without(noise.find(scene.beam, scene.profile))
  prove every choice: Choice {
    if is_plain(scene, choice.folds) { identical(voters, scene) and is_plain(voters, choice.folds) }
  } by {
    stays_plain(scene, voters, choice.folds)
  }

  hold_ballot(voters)
}

fn hold_ballot(scene: Scene) -> List<Int?> {
  claim result.size == scene.beam.speeds.size
  claim every at, speed in scene.beam.speeds { speed is not none or result[at] is none }
  claim every k, at in scene.beam.measured() {
    result[at] == ballot.settle(evidence.gather(scene), reach_at(scene.beam.limit))[k]
  }

  claim settles_if_plain(result, scene)

  row = evidence.gather(scene)
  reach = reach_at(scene.beam.limit)
  prove every choice: Choice {
    if is_plain(scene, choice.folds) {
      ballot.is_unanimous(evidence.in_row(choice.folds, scene.beam).folds, row, reach)
    }
  } by {
    evidence.agreement_is_unanimous(scene, choice.folds, row, reach)
  }

  in_place(ballot.settle(row, reach), scene.beam)
}

// This many folds reach any real wind.
fn reach_at(limit: Limit) -> ballot.Reach {
  claim every sent: Speed, fold: Int {
    if is_possible(sent, fold, limit) { -result <= fold <= result }
  }

  max_speed.units / (2 * limit.units) + 1
}

// The ballot has a result for each cell that took part, in order.
fn in_place(take results: List<Int?>, beam: Beam) -> List<Int?> {
  claim result.size == beam.speeds.size
  claim every at, speed in beam.speeds { speed is not none or result[at] is none }
  claim every k, at in beam.measured() { (old results).get(k) == some(result[at]) }

  var left = Deque.of(results), folds = List<Int?>()
  for at, speed in beam.speeds {
    invariant left.items() == (old results)[beam.measured_before(at).size..]
    invariant every k, done in beam.measured_before(at) { (old results)[k] == folds[done] }

    folds.push(if speed is none { none } else { left.pop_front() else panic("it took part") })
  }

  folds
}

fn verdict(scene: Scene, at: Size, settled: Int?) -> Cell {
  claim is_faithful_cell(result, scene.beam.speeds[at], scene.beam.limit)
  claim is_marked_truly(result, scene, at)
  claim if scene.beam.speeds[at] is some(sent)
      and settled is some(fold)
      and is_possible(sent, fold, scene.beam.limit) {
    result is :trusted(real, _) and real.units == folded(sent, fold, scene.beam.limit)
  }

  speed = scene.beam.speeds[at] else return :empty
  fold = settled else return :flagged(speed)
  real = restore(speed, scene.beam.limit, fold) else return :flagged(speed)
  :trusted(real, evidence.confidence(scene, at, speed, fold))
}

// Returns none if no real wind is that fast.
fn restore(speed: Speed, limit: Limit, fold: Int) -> Speed? {
  claim if result is some(real) { (real.units - speed.units) % (2 * limit.units) == 0 }

  Speed.of(Number.units(wrapping.reading(speed, fold, limit)))
}

// The rest of this file defines the terms that the claims use.

// An empty cell stays empty, a flagged value stays as it was, and a trusted one moves by a whole
// multiple of twice the limit.
spec fn is_faithful_cell(cell: Cell, measured: Speed?, limit: Limit) -> Bool {
  match cell {
    :empty => measured is none
    :flagged(speed) => measured == some(speed)
    :trusted(speed, _) =>
      measured is some(raw) and (speed.units - raw.units) % (2 * limit.units) == 0
  }
}

pub spec fn is_faithful(cells: [Cell], beam: Beam) -> Bool {
  cells.size == beam.speeds.size
    and every at in 0..cells.size { is_faithful_cell(cells[at], beam.speeds[at], beam.limit) }
}

// A trusted cell's confidence is high just when the earlier beams confirm its speed.
pub spec fn is_marked_truly(cell: Cell, scene: Scene, at: Size) -> Bool {
  if cell is :trusted(speed, confidence) {
    (confidence is :high) == evidence.is_confirmed(scene, at, speed)
  } else {
    true
  }
}

// Read with these folds, the beam is a smooth, possible wind that all the evidence agrees with.
pub spec fn is_plain(scene: Scene, folds: [Int]) -> Bool {
  opaque

  beam = scene.beam
  beam.is_smooth(folds)
    and noise.has_no_speckle(beam, scene.profile)
    and evidence.all_agrees(scene, folds)
    and every at, speed in beam.speeds {
      if speed is some(sent) { is_possible(sent, folds[at], beam.limit) }
    }
}

// A radar could have sent this speed, and with this fold it's at most 200 m/s.
spec fn is_possible(sent: Speed, fold: Int, limit: Limit) -> Bool {
  sent.units.abs() <= limit.units + 1_000_000 and folded(sent, fold, limit).abs() <= 200_000_000
}

pub spec fn restores_if_plain(cells: [Cell], scene: Scene) -> Bool {
  every choice: Choice {
    if is_plain(scene, choice.folds) { is_restored(cells, scene.beam, choice.folds) }
  }
}

spec fn settles_if_plain(folds: [Int?], scene: Scene) -> Bool {
  every choice: Choice {
    if is_plain(scene, choice.folds) {
      every at in scene.beam.measured() { folds[at] == some(choice.folds[at]) }
    }
  }
}

// The prover is slow to see this by itself, since it looks inside `is_plain` twice.
pub proof fn stays_plain(scene: Scene, same: Scene, folds: [Int]) {
  require identical(scene, same), is_plain(scene, folds)

  claim is_plain(same, folds)
}
