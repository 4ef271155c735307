// Why the votes that are gathered say just what the witnesses do.
part of evidence

// The same choice, for the cells that take part in the ballot.
pub spec fn in_row(folds: [Int], beam: Beam) -> Choice {
  Choice { folds: beam.measured().map(at => folds.get(at) else 0) }
}

pub proof fn agreement_is_unanimous(scene: Scene, folds: [Int], row: [Evidence], reach: Reach) {
  spec places = scene.beam.measured()

  require all_agrees(scene, folds), is_row(row, scene, places)
  require every at in places { -reach <= folds[at] <= reach }

  spec chosen = in_row(folds, scene.beam).folds
  claim ballot.is_unanimous(chosen, row, reach)

  prove every k in 0..row.size { ballot.backs_only(row[k], chosen, k) } by {
    spec before = places.get(k - 1) else -1
    prove every cast in row[k].votes { cast.weight == 0 or has_vote_for(row[k].votes, cast.fold) }
    spec shift = chosen[k] - (folds.get(before) else 0)
    spec link = row[k].link
    prove if link.weight > 0 {
      is_linked(scene, before, places[k], link.shift) and k > 0 and link.shift == shift
    }
  }
}

proof fn backed_reading_is_bounded(scene: Scene, at: Size, reading: Int) {
  require an_earlier_beam_backs(scene, at, reading)

  claim reading.abs() <= 300_000_000
}

// Folds may be counted from the speed that was sent, or from the restored one.
proof fn confirmed_by_votes(
  scene: Scene,
  at: Size,
  real: Speed,
  sent: Speed,
  fold: Int,
  votes: [Vote],
) {
  spec limit = scene.beam.limit

  require real.units == folded(sent, fold, limit)
  require every other: Int {
    votes.any(cast => cast.fold == other)
      == an_earlier_beam_backs(scene, at, folded(sent, other, limit))
  }

  claim is_confirmed(scene, at, real) == (votes.size > 0 and votes.all(cast => cast.fold == fold))

  prove every cast in votes {
    cast.fold.abs() <= 1000
      and an_earlier_beam_backs(scene, at, folded(real, cast.fold - fold, limit))
  } by {
    prove an_earlier_beam_backs(scene, at, folded(sent, cast.fold, limit))

    // No wind is near a huge reading, so the fold is small.
    backed_reading_is_bounded(scene, at, folded(sent, cast.fold, limit))
  }

  prove every shift: Int {
    if an_earlier_beam_backs(scene, at, folded(real, shift, limit)) {
      votes.any(cast => cast.fold == fold + shift)
    }
  } by {
    prove folded(real, shift, limit) == folded(sent, fold + shift, limit)
  }
}
