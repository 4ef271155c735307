// Why the rounds of weighing come to an end, and why the last one speaks for the whole beam.
part of unfold

spec fn count_trusted(cells: [Cell]) -> Int { cells.count(cell => cell is :trusted(_, _)) }

spec fn trusts_no_more(cells: [Cell], before: [Cell]) -> Bool {
  cells.size == before.size and every at in 0..cells.size {
    cells[at] is not :trusted(_, _) or before[at] is :trusted(_, _)
  }
}

// What the first round flagged is gone from the `rest`. If that round had the whole scene, then the
// beam isn't plain.
spec fn is_past_first_round(rest: Scene, kept: Scene, scene: Scene) -> Bool {
  (every at, cell in judge(kept) {
    if cell is :flagged(_) { rest.beam.speeds[at] is none }
  })
    and (every at, fold in settled_folds(kept) {
      if fold is none { rest.beam.speeds[at] is none }
    })
    and every choice: Choice {
      not (identical(kept, scene) and is_plain(scene, choice.folds))
    }
}

// A plain beam would have been all trusted in the first round.
proof fn flagged_beam_is_not_plain(cells: [Cell], scene: Scene, rest: Scene) {
  require restores_if_plain(cells, rest), cells.any(cell => cell is :flagged(_))

  claim every choice: Choice {
    not (identical(rest, scene) and is_plain(scene, choice.folds))
  } by {
    if identical(rest, scene) and is_plain(scene, choice.folds) {
      round.stays_plain(scene, rest, choice.folds)
    }
  }
}

// What the last round found of the `rest` holds of the whole beam, once its flags are put back.
proof fn last_round_stands(marked: [Cell], cells: [Cell], scene: Scene, rest: Scene) {
  require rest.is_part_of(scene)
  require marked.size == cells.size == scene.beam.speeds.size
  require every at, cell in cells {
    is_marked_truly(cell, rest, at)
      and if rest.beam.speeds[at] == scene.beam.speeds[at] {
        marked[at] == cell
      } else {
        marked[at] is :flagged(_)
      }
  }

  require restores_if_plain(cells, rest)

  claim every at, cell in marked { is_marked_truly(cell, scene, at) }
  claim every choice: Choice {
    if identical(rest, scene) and is_plain(scene, choice.folds) {
      is_restored(marked, scene.beam, choice.folds) and runs.is_all_smooth(marked, scene.beam)
    }
  } by {
    round.stays_plain(scene, rest, choice.folds)
  }
}
