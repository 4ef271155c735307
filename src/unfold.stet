// Decides what each value of a beam really was.
import ./ballot { Choice }
import ./beam { Beam, Cell, is_restored }
import ./echoes { has_echo_adrift }
import ./history { History }
import ./neighbor { line_up }
import ./profile { Profile }
import ./round { is_faithful, is_marked_truly, is_plain, judge, settled_folds }
import ./runs { keeps_short_runs }
import ./scene { Scene }

pub fn unfold(beam: Beam, profile: Profile, history: History) -> List<Cell> {
  spec earlier = Scene { beam, profile, neighbors: line_up(history.near(beam.aim), beam, profile) }

  // This is the beam as it's read before its echoes are held to the profile.
  spec reading = weigh(earlier, earlier)

  claim terminates
  claim is_faithful(result, beam)
  claim keeps_short_runs(result, beam)
  claim not has_echo_adrift(result, beam, profile)
  claim every at, cell in result { is_marked_truly(cell, earlier, at) }

  // An echo that's adrift is flagged, and a reading that has none loses nothing.
  claim echoes.drops_echoes_adrift(result, reading, beam, profile)
  claim has_echo_adrift(reading, beam, profile) or result == reading

  // A beam whose evidence all agrees comes back trusted with that reading, unless that very reading
  // has an echo adrift.
  claim every choice: Choice {
    if is_plain(earlier, choice.folds) {
      is_restored(result, beam, choice.folds)
        or (is_restored(reading, beam, choice.folds) and has_echo_adrift(reading, beam, profile))
    }
  }

  // A value that's noise, or whose fold the ballot doesn't settle, is never trusted.
  claim every at, fold in settled_folds(earlier) {
    if fold is none { result[at] is not :trusted(_, _) }
  }

  // A conflict in the beam as it was sent is never cleared by a later round.
  claim every at, cell in judge(earlier) {
    if cell is :flagged(_) { result[at] is :flagged(_) }
  }

  // Each trusted value is just what it would be if the flagged cells had been sent empty.
  claim every at, cell in judge(without_flagged(earlier, result)) {
    cell == if result[at] is :flagged(_) { :empty } else { result[at] }
  }

  neighbors = line_up(history.near(beam.aim), beam, profile)
  scene = Scene { beam, profile, neighbors }

  // Only a finished reading is held to the profile, since an echo may look adrift in an early round
  // and not in the last. One that's adrift has had a say, so the rest are weighed again without it.
  var cells = weigh(scene, scene)
  spec first = cells
  loop {
    decreases count_trusted(cells)
    invariant is_weighed(cells, scene)
    invariant every at in 0..cells.size {
      cells[at] is not :trusted(_, _) or first[at] is :trusted(_, _)
    }

    invariant identical(cells, first)
      or (has_echo_adrift(first, beam, profile)
        and echoes.drops_echoes_adrift(cells, first, beam, profile))

    checked = echoes.flag_adrift(beam, cells, profile)
    if checked == cells { return cells }
    prove count_trusted(checked) < count_trusted(cells)
    cells = weigh(scene, without_flagged(copy scene, checked))
    prove every at in 0..cells.size {
      cells[at] is not :trusted(_, _) or checked[at] is :trusted(_, _)
    }

    prove count_trusted(cells) <= count_trusted(checked)
  }
}

spec fn count_trusted(cells: [Cell]) -> Int { cells.count(cell => cell is :trusted(_, _)) }

// This holds of any finished reading, whichever values were set aside before it.
spec fn is_weighed(cells: [Cell], scene: Scene) -> Bool {
  is_faithful(cells, scene.beam)
    and keeps_short_runs(cells, scene.beam)
    and every at, cell in cells { is_marked_truly(cell, scene, at) }
}

// Reads the values that are left in `kept`, and flags the beam's others.
fn weigh(scene: Scene, kept: Scene) -> List<Cell> {
  proved require is_part_of(kept, scene)

  claim terminates
  claim is_weighed(result, scene)
  claim every at, speed in kept.beam.speeds {
    speed is not none or result[at] is not :trusted(_, _)
  }

  claim every choice: Choice {
    if identical(kept, scene) and is_plain(scene, choice.folds) {
      is_restored(result, scene.beam, choice.folds)
    }
  }

  claim every at, fold in settled_folds(kept) {
    if fold is none { result[at] is not :trusted(_, _) }
  }

  claim every at, cell in judge(kept) {
    if cell is :flagged(_) { result[at] is :flagged(_) }
  }

  claim every at, cell in judge(without_flagged(scene, result)) {
    cell == if result[at] is :flagged(_) { :empty } else { result[at] }
  }

  // A value that ends up flagged has had a say in its round. So the rest are judged again without
  // it, until a round flags nothing. Only that round's corrections are used.
  var rest = kept
  loop {
    decreases rest.beam.speeds.count(speed => speed is not none)
    invariant is_part_of(rest, kept)
    invariant identical(rest, kept) or every at, cell in judge(kept) {
      if cell is :flagged(_) { rest.beam.speeds[at] is none }
    }

    invariant identical(rest, kept) or every at, fold in settled_folds(kept) {
      if fold is none { rest.beam.speeds[at] is none }
    }

    invariant identical(rest, kept)
      or not identical(kept, scene)
      or every choice: Choice { not is_plain(scene, choice.folds) }

    cells = judge(rest)
    if cells.any(cell => cell is :flagged(_)) {
      // A plain beam would have been all trusted in the first round.
      prove every choice: Choice { not is_plain(rest, choice.folds) }
      rest = without_flagged(rest, cells)
      continue
    }

    // A round can't restore a run that has flagged values in it, or one whose ends are in doubt.
    // So the cells that still stray from their runs are set aside too.
    marked = with_flags(scene.beam, cells)
    proof last_round_stands(marked, cells, scene, rest)
    checked = runs.flag_strays(scene.beam, marked)
    if checked == marked {
      prove identical(without_flagged(scene, marked), rest)
      return marked
    }

    rest = without_flagged(rest, checked)
  }
}

// What the last round found of the `rest` holds of the whole beam, once its flags are put back.
proof fn last_round_stands(marked: [Cell], cells: [Cell], scene: Scene, rest: Scene) {
  require is_part_of(rest, scene)
  require marked.size == cells.size == scene.beam.speeds.size
  require every at, cell in cells {
    is_marked_truly(cell, rest, at)
      and if rest.beam.speeds[at] == scene.beam.speeds[at] {
        marked[at] == cell
      } else {
        marked[at] is :flagged(_)
      }
  }

  require every choice: Choice {
    if is_plain(rest, choice.folds) { is_restored(cells, rest.beam, choice.folds) }
  }

  claim every at, cell in marked { is_marked_truly(cell, scene, at) }
  claim every choice: Choice {
    if identical(rest, scene) and is_plain(scene, choice.folds) {
      is_restored(marked, scene.beam, choice.folds) and runs.is_all_smooth(marked, scene.beam)
    }
  }
}

// The two differ only in that some values are empty in `rest`.
spec fn is_part_of(rest: Scene, scene: Scene) -> Bool {
  identical(rest, Scene { ..scene, beam: Beam { ..scene.beam, speeds: rest.beam.speeds } })
    and rest.beam.speeds.size == scene.beam.speeds.size
    and every at, speed in rest.beam.speeds { speed is none or speed == scene.beam.speeds[at] }
}

fn without_flagged(take scene: Scene, cells: [Cell]) -> Scene {
  from scene
  require cells.size == scene.beam.speeds.size

  spec sent = (old scene).beam.speeds
  claim never panics
  claim if any at in 0..cells.size { cells[at] is :flagged(_) and sent[at] is not none } {
    result.beam.speeds.count(speed => speed is not none) < sent.count(speed => speed is not none)
  }

  claim is_part_of(result, old scene)
  claim every at, speed in result.beam.speeds {
    speed == if cells[at] is :flagged(_) { none } else { sent[at] }
  }

  scene.beam.speeds = List.filled_by(cells.size, at => if cells[at] is :flagged(_) {
    none
  } else {
    scene.beam.speeds[at]
  })

  scene
}

// Puts back the values that were set aside, as they were measured.
fn with_flags(beam: Beam, cells: [Cell]) -> List<Cell> {
  List.filled_by(cells.size, at => {
    if cells[at] is :empty and beam.speeds[at] is some(speed) { :flagged(speed) } else { cells[at] }
  })
}
