// Why the votes that are gathered say just what the witnesses do.
part of evidence

// The same choice, for the cells that take part in the ballot.
pub spec fn in_row(folds: [Int], beam: Beam) -> Choice {
  Choice { folds: beam.measured().map(at => folds.get(at) else 0) }
}

pub proof fn agreement_is_unanimous(
  folds: [Int],
  row: [Evidence],
  reach: Reach,
  beam: Beam,
  profile: Profile,
  neighbors: [Neighbor],
) {
  require all_agrees(folds, beam, profile, neighbors)
  require is_row(row, beam.measured(), beam, profile, neighbors)
  require every at in beam.measured() { -reach <= folds[at] <= reach }

  spec chosen = in_row(folds, beam).folds
  claim ballot.is_unanimous(chosen, row, reach)

  spec places = beam.measured()
  prove every k in 0..row.size { ballot.backs_only(row[k], chosen, k) } by {
    spec before = places.get(k - 1) else -1
    prove every cast in row[k].votes { cast.weight == 0 or has_vote_for(row[k].votes, cast.fold) }
    spec shift = chosen[k] - (folds.get(before) else 0)
    spec link = row[k].link
    prove if link.weight > 0 {
      is_linked(link.shift, beam, before, places[k], profile) and k > 0 and link.shift == shift
    }
  }
}

// Folds may be counted from the speed that was sent, or from the restored one.
proof fn confirmed_by_votes(
  real: Speed,
  sent: Speed,
  fold: Int,
  votes: [Vote],
  beam: Beam,
  at: Size,
  profile: Profile,
  neighbors: [Neighbor],
) {
  require real.units == folded(sent, fold, beam.limit)
  require every other: Int {
    votes.any(cast => cast.fold == other) == an_earlier_beam_backs(
      folded(sent, other, beam.limit),
      beam,
      at,
      profile.speed_at(beam.aim, at),
      neighbors,
    )
  }

  claim is_confirmed(real, beam, at, profile, neighbors)
    == (votes.size > 0 and votes.all(cast => cast.fold == fold))

  prove every cast in votes {
    cast.fold.abs() <= 1000
      and an_earlier_beam_backs(
        folded(real, cast.fold - fold, beam.limit),
        beam,
        at,
        profile.speed_at(beam.aim, at),
        neighbors,
      )
  } by {
    prove an_earlier_beam_backs(
      folded(sent, cast.fold, beam.limit),
      beam,
      at,
      profile.speed_at(beam.aim, at),
      neighbors,
    )
  }

  prove every shift: Int {
    if an_earlier_beam_backs(
      folded(real, shift, beam.limit),
      beam,
      at,
      profile.speed_at(beam.aim, at),
      neighbors,
    ) {
      votes.any(cast => cast.fold == fold + shift)
    }
  } by {
    prove folded(real, shift, beam.limit) == folded(sent, fold + shift, beam.limit)
  }
}
