// Decides what each value of a beam really was.
import ./ballot { Choice }
import ./beam { Beam, Cell, Limit, Number, Speed, folded, is_restored, max_speed }
import ./echoes { has_echo_adrift }
import ./evidence
import ./history { History }
import ./neighbor { Neighbor, line_up }
import ./noise
import ./profile { Profile }
import ./runs { keeps_short_runs }

// An empty cell stays empty, a flagged value stays as it was, and a trusted one moves by a whole
// multiple of twice the limit.
spec fn is_faithful_cell(cell: Cell, measured: Speed?, limit: Limit) -> Bool {
  match cell {
    :empty => measured is none
    :flagged(speed) => measured == some(speed)
    :trusted(speed, _) =>
      measured is some(raw) and (speed.units - raw.units) % (2 * limit.units) == 0
  }
}

pub spec fn is_faithful(cells: [Cell], beam: Beam) -> Bool {
  cells.size == beam.speeds.size
    and every at in 0..cells.size { is_faithful_cell(cells[at], beam.speeds[at], beam.limit) }
}

// A trusted cell's confidence is high just when the earlier beams confirm its speed.
spec fn is_marked_truly(
  cell: Cell,
  beam: Beam,
  at: Size,
  profile: Profile,
  neighbors: [Neighbor],
) -> Bool {
  if cell is :trusted(speed, confidence) {
    (confidence is :high) == evidence.is_confirmed(speed, beam, at, profile, neighbors)
  } else {
    true
  }
}

// Read with these folds, the beam is a smooth, possible wind that all the evidence agrees with.
spec fn is_plain(folds: [Int], beam: Beam, profile: Profile, neighbors: [Neighbor]) -> Bool {
  opaque

  beam.is_smooth(folds)
    and noise.has_no_speckle(beam, profile)
    and evidence.all_agrees(folds, beam, profile, neighbors)
    and every at, speed in beam.speeds {
      if speed is some(sent) { is_possible(sent, folds[at], beam.limit) }
    }
}

// A radar could have sent this speed, and with this fold it's at most 200 m/s.
spec fn is_possible(sent: Speed, fold: Int, limit: Limit) -> Bool {
  sent.units.abs() <= limit.units + 1_000_000 and folded(sent, fold, limit).abs() <= 200_000_000
}

pub fn unfold(beam: Beam, profile: Profile, history: History) -> List<Cell> {
  spec earlier = line_up(history.near(beam.aim), beam, profile)

  // This is the beam as it's read before its echoes are held to the profile.
  spec reading = weigh(beam, beam, profile, earlier)

  claim terminates
  claim is_faithful(result, beam)
  claim keeps_short_runs(result, beam)
  claim not has_echo_adrift(result, beam, profile)
  claim every at, cell in result { is_marked_truly(cell, beam, at, profile, earlier) }

  // An echo that's adrift is flagged, and a reading that has none loses nothing.
  claim echoes.drops_echoes_adrift(result, reading, beam, profile)
  claim has_echo_adrift(reading, beam, profile) or result == reading

  // A beam whose evidence all agrees comes back trusted with that reading, unless that very reading
  // has an echo adrift.
  claim every choice: Choice {
    if is_plain(choice.folds, beam, profile, earlier) {
      is_restored(result, beam, choice.folds)
        or (is_restored(reading, beam, choice.folds) and has_echo_adrift(reading, beam, profile))
    }
  }

  // A value that's noise, or whose fold the ballot doesn't settle, is never trusted.
  claim every at, fold in settled_folds(beam, profile, earlier) {
    if fold is none { result[at] is not :trusted(_, _) }
  }

  // A conflict in the beam as it was sent is never cleared by a later round.
  claim every at, cell in judge(beam, profile, earlier) {
    if cell is :flagged(_) { result[at] is :flagged(_) }
  }

  // Each trusted value is just what it would be if the flagged cells had been sent empty.
  claim every at, cell in judge(without_flagged(beam, result), profile, earlier) {
    cell == if result[at] is :flagged(_) { :empty } else { result[at] }
  }

  neighbors = line_up(history.near(beam.aim), beam, profile)

  // Only a finished reading is held to the profile, since an echo may look adrift in an early round
  // and not in the last. One that's adrift has had a say, so the rest are weighed again without it.
  var cells = weigh(beam, beam, profile, neighbors)
  spec first = cells
  loop {
    decreases count_trusted(cells)
    invariant is_weighed(cells, beam, profile, neighbors)
    invariant every at in 0..cells.size {
      cells[at] is not :trusted(_, _) or first[at] is :trusted(_, _)
    }

    invariant identical(cells, first)
      or (has_echo_adrift(first, beam, profile)
        and echoes.drops_echoes_adrift(cells, first, beam, profile))

    checked = echoes.flag_adrift(beam, cells, profile)
    if checked == cells { return cells }
    prove count_trusted(checked) < count_trusted(cells)
    cells = weigh(beam, without_flagged(beam, checked), profile, neighbors)
    prove every at in 0..cells.size {
      cells[at] is not :trusted(_, _) or checked[at] is :trusted(_, _)
    }

    prove count_trusted(cells) <= count_trusted(checked)
  }
}

spec fn count_trusted(cells: [Cell]) -> Int { cells.count(cell => cell is :trusted(_, _)) }

// This holds of any finished reading, whichever values were set aside before it.
spec fn is_weighed(cells: [Cell], beam: Beam, profile: Profile, neighbors: [Neighbor]) -> Bool {
  is_faithful(cells, beam)
    and keeps_short_runs(cells, beam)
    and every at, cell in cells { is_marked_truly(cell, beam, at, profile, neighbors) }
}

// Reads the values that are left in `kept`, and flags the beam's others.
fn weigh(beam: Beam, kept: Beam, profile: Profile, neighbors: [Neighbor]) -> List<Cell> {
  proved require kept.aim == beam.aim and kept.limit == beam.limit
  proved require kept.speeds.size == beam.speeds.size
  proved require every at, speed in kept.speeds { speed is none or speed == beam.speeds[at] }

  claim terminates
  claim is_weighed(result, beam, profile, neighbors)
  claim every at, speed in kept.speeds { speed is not none or result[at] is not :trusted(_, _) }
  claim every choice: Choice {
    if identical(kept, beam) and is_plain(choice.folds, beam, profile, neighbors) {
      is_restored(result, beam, choice.folds)
    }
  }

  claim every at, fold in settled_folds(kept, profile, neighbors) {
    if fold is none { result[at] is not :trusted(_, _) }
  }

  claim every at, cell in judge(kept, profile, neighbors) {
    if cell is :flagged(_) { result[at] is :flagged(_) }
  }

  claim every at, cell in judge(without_flagged(beam, result), profile, neighbors) {
    cell == if result[at] is :flagged(_) { :empty } else { result[at] }
  }

  // A value that ends up flagged has had a say in its round. So the rest are judged again without
  // it, until a round flags nothing. Only that round's corrections are used.
  var rest = kept
  loop {
    decreases rest.speeds.count(speed => speed is not none)
    invariant rest.aim == beam.aim and rest.limit == beam.limit
    invariant rest.speeds.size == beam.speeds.size
    invariant every at, speed in rest.speeds { speed is none or speed == kept.speeds[at] }
    invariant identical(rest, kept) or every at, cell in judge(kept, profile, neighbors) {
      if cell is :flagged(_) { rest.speeds[at] is none }
    }

    invariant identical(rest, kept) or every at, fold in settled_folds(kept, profile, neighbors) {
      if fold is none { rest.speeds[at] is none }
    }

    invariant identical(rest, kept)
      or not identical(kept, beam)
      or every choice: Choice { not is_plain(choice.folds, beam, profile, neighbors) }

    cells = judge(rest, profile, neighbors)
    if cells.any(cell => cell is :flagged(_)) {
      // A plain beam would have been all trusted in the first round.
      prove every choice: Choice { not is_plain(choice.folds, rest, profile, neighbors) }
      rest = without_flagged(rest, cells)
      continue
    }

    // A round can't restore a run that has flagged values in it, or one whose ends are in doubt.
    // So the cells that still stray from their runs are set aside too.
    marked = with_flags(beam, cells)
    proof last_round_stands(marked, cells, beam, rest, profile, neighbors)
    checked = runs.flag_strays(beam, marked)
    if checked == marked {
      prove identical(without_flagged(beam, marked), rest)
      return marked
    }

    rest = without_flagged(rest, checked)
  }
}

// What the last round found of the `rest` holds of the whole beam, once its flags are put back.
proof fn last_round_stands(
  marked: [Cell],
  cells: [Cell],
  beam: Beam,
  rest: Beam,
  profile: Profile,
  neighbors: [Neighbor],
) {
  require rest.aim == beam.aim, rest.limit == beam.limit
  require marked.size == cells.size == rest.speeds.size == beam.speeds.size
  require every at, cell in cells {
    is_marked_truly(cell, rest, at, profile, neighbors)
      and if rest.speeds[at] == beam.speeds[at] {
        marked[at] == cell
      } else {
        marked[at] is :flagged(_)
      }
  }

  require every choice: Choice {
    if is_plain(choice.folds, rest, profile, neighbors) { is_restored(cells, rest, choice.folds) }
  }

  claim every at, cell in marked { is_marked_truly(cell, beam, at, profile, neighbors) }
  claim every choice: Choice {
    if identical(rest, beam) and is_plain(choice.folds, beam, profile, neighbors) {
      is_restored(marked, beam, choice.folds) and runs.is_all_smooth(marked, beam)
    }
  }
}

fn without_flagged(beam: Beam, cells: [Cell]) -> Beam {
  require cells.size == beam.speeds.size

  claim never panics
  claim if any at in 0..cells.size { cells[at] is :flagged(_) and beam.speeds[at] is not none } {
    result.speeds.count(speed => speed is not none) < beam.speeds.count(speed => speed is not none)
  }

  claim result.aim == beam.aim and result.limit == beam.limit and result.speeds.size == cells.size
  claim every at, speed in result.speeds {
    speed == if cells[at] is :flagged(_) { none } else { beam.speeds[at] }
  }

  speeds =
    List.filled_by(cells.size, at => if cells[at] is :flagged(_) { none } else { beam.speeds[at] })
  Beam { ..beam, speeds }
}

// Puts back the values that were set aside, as they were measured.
fn with_flags(beam: Beam, cells: [Cell]) -> List<Cell> {
  List.filled_by(cells.size, at => {
    if cells[at] is :empty and beam.speeds[at] is some(speed) { :flagged(speed) } else { cells[at] }
  })
}

// One round, which flags each value that has no settled fold.
fn judge(beam: Beam, profile: Profile, neighbors: [Neighbor]) -> List<Cell> {
  claim is_faithful(result, beam)
  claim every at, cell in result { is_marked_truly(cell, beam, at, profile, neighbors) }
  claim every at, fold in settled_folds(beam, profile, neighbors) {
    if fold is none { result[at] is not :trusted(_, _) }
  }

  claim every choice: Choice {
    if is_plain(choice.folds, beam, profile, neighbors) { is_restored(result, beam, choice.folds) }
  }

  folds = settled_folds(beam, profile, neighbors)
  cells = List.filled_by(beam.speeds.size, at => verdict(beam, at, folds[at], profile, neighbors))
  prove every choice: Choice {
    if is_plain(choice.folds, beam, profile, neighbors) {
      is_restored(cells, beam, choice.folds) and runs.is_all_smooth(cells, beam)
    }
  }

  if cells.any(cell => cell is :flagged(_)) { return cells }  // Its corrections won't be used.

  // A short run outranks the ballot.
  restored = runs.restored_folds(beam, cells)
  List.filled_by(cells.size, at => {
    if restored[at] is none {
      cells[at]
    } else {
      verdict(beam, at, restored[at], profile, neighbors)
    }
  })
}

// Noise takes no part in the ballot, so the cells on its two sides are linked across it.
fn settled_folds(beam: Beam, profile: Profile, neighbors: [Neighbor]) -> List<Int?> {
  spec voters = without_noise(beam, profile)
  claim result.size == beam.speeds.size
  claim every at, speed in voters.speeds { speed is not none or result[at] is none }
  claim every k, at in voters.measured() {
    result[at]
      == ballot.settle(evidence.gather(voters, profile, neighbors), reach_at(beam.limit))[k]
  }

  claim every choice: Choice {
    if is_plain(choice.folds, beam, profile, neighbors) {
      every at in beam.measured() { result[at] == some(choice.folds[at]) }
    }
  }

  clean = without_noise(beam, profile)
  row = evidence.gather(clean, profile, neighbors)
  reach = reach_at(beam.limit)
  prove every choice: Choice {
    if is_plain(choice.folds, beam, profile, neighbors) {
      identical(clean, beam)
        and ballot.is_unanimous(evidence.in_row(choice.folds, beam).folds, row, reach)
    }
  } by {
    prove identical(clean, beam)
    evidence.agreement_is_unanimous(choice.folds, row, reach, beam, profile, neighbors)
  }

  in_place(ballot.settle(row, reach), clean)
}

fn without_noise(beam: Beam, profile: Profile) -> Beam {
  claim result.aim == beam.aim
    and result.limit == beam.limit
    and result.speeds.size == beam.speeds.size
  claim every at, speed in result.speeds {
    speed == if noise.find(beam, profile)[at] { none } else { beam.speeds[at] }
  }

  is_noise = noise.find(beam, profile)
  speeds = List.filled_by(beam.speeds.size, at => if is_noise[at] { none } else { beam.speeds[at] })
  Beam { ..beam, speeds }
}

// This many folds reach any real wind.
fn reach_at(limit: Limit) -> ballot.Reach {
  claim every sent: Speed, fold: Int {
    if is_possible(sent, fold, limit) { -result <= fold <= result }
  }

  max_speed.units / (2 * limit.units) + 1
}

// The ballot has a result for each cell that took part, in order.
fn in_place(take results: List<Int?>, beam: Beam) -> List<Int?> {
  claim result.size == beam.speeds.size
  claim every at, speed in beam.speeds { speed is not none or result[at] is none }
  claim every k, at in beam.measured() { (old results).get(k) == some(result[at]) }

  var left = Deque.of(results), folds = List<Int?>()
  for at, speed in beam.speeds {
    invariant left.items() == (old results)[beam.measured_before(at).size..]
    invariant every k, done in beam.measured_before(at) { (old results)[k] == folds[done] }

    folds.push(if speed is none { none } else { left.pop_front() else panic("it took part") })
  }

  folds
}

fn verdict(beam: Beam, at: Size, settled: Int?, profile: Profile, neighbors: [Neighbor]) -> Cell {
  claim is_faithful_cell(result, beam.speeds[at], beam.limit)
  claim is_marked_truly(result, beam, at, profile, neighbors)
  claim if beam.speeds[at] is some(sent)
      and settled is some(fold)
      and is_possible(sent, fold, beam.limit) {
    result is :trusted(real, _) and real.units == folded(sent, fold, beam.limit)
  }

  speed = beam.speeds[at] else return :empty
  fold = settled else return :flagged(speed)
  real = restore(speed, beam.limit, fold) else return :flagged(speed)
  :trusted(real, evidence.confidence(beam, at, speed, fold, profile, neighbors))
}

// Returns none if no real wind is that fast.
fn restore(speed: Speed, limit: Limit, fold: Int) -> Speed? {
  claim if result is some(real) { (real.units - speed.units) % (2 * limit.units) == 0 }

  Speed.of(Number.units(speed.units + fold * 2 * limit.units))
}
