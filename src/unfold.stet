// Decides what each value of a beam really was, in four steps:
// 1. Line the earlier beams up with it.
// 2. Judge it in rounds, until one flags nothing.
// 3. Flag the cells that stray from a short run.
// 4. Flag the echoes that are adrift from the profile.
//
// A value that's flagged has already had a say. So whenever a step flags any, they're set aside,
// and the rest go back to step 2.
part proofs/weighing

import ./ballot { Choice }
import ./beam { Beam, Cell, is_restored }
import ./echoes { drops_echoes_adrift, has_echo_adrift }
import ./history { History }
import ./neighbor { line_up }
import ./profile { Profile }
import ./round { is_faithful, is_marked_truly, is_plain, judge, restores_if_plain, settled_folds }
import ./runs { keeps_short_runs }
import ./scene { Scene }

pub fn unfold(beam: Beam, profile: Profile, history: History) -> List<Cell> {
  claim terminates
  claim is_faithful(result, beam)

  // So all that `decide` claims holds of the result.
  claim result
    == decide(Scene { beam, profile, neighbors: line_up(history.near(beam.aim), beam, profile) })

  neighbors = line_up(history.near(beam.aim), beam, profile)
  decide(Scene { beam, profile, neighbors })
}

// Steps 2 to 4. Only a finished reading is held to the profile, since an echo may look adrift in an
// early round and not in the last.
fn decide(scene: Scene) -> List<Cell> {
  spec first = weigh(scene)

  claim terminates
  claim is_weighed(result, scene) and keeps_first_flags(result, scene)
  claim not has_echo_adrift(result, scene.beam, scene.profile)
  claim only_loses_to_echoes_adrift(result, first, scene)

  // A beam whose evidence all agrees comes back trusted with that reading, unless that very reading
  // has an echo adrift.
  claim restores_if_plain(first, scene)

  var cells = weigh(scene)
  loop {
    decreases count_trusted(cells)
    invariant is_weighed(cells, scene) and trusts_no_more(cells, first)
    invariant identical(cells, first)
      or (has_echo_adrift(first, scene.beam, scene.profile)
        and drops_echoes_adrift(cells, first, scene.beam, scene.profile))

    checked = echoes.flag_adrift(scene.beam, cells, scene.profile)
    if checked == cells { return cells }
    prove count_trusted(checked) < count_trusted(cells)
    cells = weigh(scene, set_aside: flags_of(checked))
    prove trusts_no_more(cells, checked)
    prove count_trusted(cells) <= count_trusted(checked)
  }
}

// Steps 2 and 3. The values that are `set_aside` take no part, and come back flagged.
fn weigh(scene: Scene, set_aside: [Bool] = []) -> List<Cell> {
  require set_aside.size <= scene.beam.speeds.size

  spec kept = scene.without(set_aside)
  claim terminates
  claim is_weighed(result, scene) and keeps_first_flags(result, kept)
  claim every at, speed in kept.beam.speeds {
    speed is not none or result[at] is not :trusted(_, _)
  }

  claim if identical(kept, scene) { restores_if_plain(result, scene) }

  var rest = scene.without(set_aside)
  loop {
    decreases rest.count_measured()
    invariant rest.is_part_of(kept)
    invariant identical(rest, kept) or is_past_first_round(rest, kept, scene)

    cells = judge(rest)
    if cells.any(cell => cell is :flagged(_)) {
      proof flagged_beam_is_not_plain(cells, scene, rest)
      rest = rest.without(flags_of(cells))
      continue
    }

    // A round can't restore a run that has flagged values in it, or one whose ends are in doubt.
    marked = with_flags(scene.beam, cells)
    proof last_round_stands(marked, cells, scene, rest)
    checked = runs.flag_strays(scene.beam, marked)
    if checked == marked {
      prove identical(scene.without(flags_of(marked)), rest)
      return marked
    }

    rest = rest.without(flags_of(checked))
  }
}

fn flags_of(cells: [Cell]) -> List<Bool> { cells.map(cell => cell is :flagged(_)) }

// Puts back the values that were set aside, as they were measured.
fn with_flags(beam: Beam, cells: [Cell]) -> List<Cell> {
  List.filled_by(cells.size, at => {
    if cells[at] is :empty and beam.speeds[at] is some(speed) { :flagged(speed) } else { cells[at] }
  })
}

// The rest of this file defines the terms that the claims use.

// This holds of any finished reading, whichever values were set aside before it.
spec fn is_weighed(cells: [Cell], scene: Scene) -> Bool {
  is_faithful(cells, scene.beam)
    and keeps_short_runs(cells, scene.beam)
    and (every at, cell in cells { is_marked_truly(cell, scene, at) })
    and owes_nothing_to_flagged(cells, scene)
}

// Each trusted value is just what it would be if the flagged cells had been sent empty.
spec fn owes_nothing_to_flagged(cells: [Cell], scene: Scene) -> Bool {
  every at, cell in judge(scene.without(flags_of(cells))) {
    cell == if cells[at] is :flagged(_) { :empty } else { cells[at] }
  }
}

// A value that's noise, or whose fold the first ballot doesn't settle, is never trusted. A flag
// from the first round is never cleared by a later one.
spec fn keeps_first_flags(cells: [Cell], scene: Scene) -> Bool {
  (every at, fold in settled_folds(scene) {
    if fold is none { cells[at] is not :trusted(_, _) }
  })
    and every at, cell in judge(scene) {
      if cell is :flagged(_) { cells[at] is :flagged(_) }
    }
}

// An echo that's adrift in the `first` reading is flagged, and a reading that has none loses
// nothing.
spec fn only_loses_to_echoes_adrift(cells: [Cell], first: [Cell], scene: Scene) -> Bool {
  drops_echoes_adrift(cells, first, scene.beam, scene.profile)
    and (has_echo_adrift(first, scene.beam, scene.profile) or cells == first)
}
