// Why the two passes find the best of all choices. A list of scores has a slot for each fold, from
// `-reach` up.
part of ballot

spec fn highest_slot(scores: [Int]) -> Int {
  claim scores.size == 0 or 0 <= result < scores.size
  claim every score in scores { score <= scores[result] }

  if scores.size <= 1 { return 0 }
  last = scores.size - 1
  best = highest_slot(scores[..last])
  if scores[last] > scores[best] { last } else { best }
}

spec fn is_sole_best(scores: [Int], slot: Int) -> Bool {
  0 <= slot < scores.size
    and every other in 0..scores.size { other == slot or scores[other] < scores[slot] }
}

// The best slot to come from, across a link that earns `weight` if it leads to `slot`.
spec fn source(scores: [Int], shift: Int, weight: Int, slot: Int) -> Int {
  claim scores.size == 0 or 0 <= result < scores.size

  kept = slot - shift
  broken = highest_slot(scores)
  if 0 <= kept < scores.size and scores[kept] + weight >= scores[broken] { kept } else { broken }
}

spec fn crossed(scores: [Int], shift: Int, weight: Int) -> [Int] {
  claim result.size == scores.size

  range_list(0, scores.size).map(slot => {
    from = source(scores, shift, weight, slot)
    (scores.get(from) else 0) + if from == slot - shift { weight } else { 0 }
  })
}

spec fn with_votes(scores: [Int], votes: [Vote], reach: Reach) -> [Int] {
  claim result.size == scores.size

  range_list(0, scores.size).map(slot => (scores.get(slot) else 0) + backing(votes, slot - reach))
}

spec fn no_scores(reach: Reach) -> [Int] { range_list(0, 2 * reach + 1).map(_ => 0) }

// For each fold of a cell, the most that it and the cells before it can earn.
spec fn best_up_to(row: [Evidence], reach: Reach, at: Int) -> [Int] {
  decreases max(at, 0)

  claim result.size == 2 * reach + 1

  if not 0 <= at < row.size { return no_scores(reach) }
  if at == 0 { return with_votes(no_scores(reach), row[at].votes, reach) }
  link = row[at].link
  with_votes(crossed(best_up_to(row, reach, at - 1), link.shift, link.weight), row[at].votes, reach)
}

// For each fold of a cell, the most that the cells after it can earn.
spec fn best_after(row: [Evidence], reach: Reach, at: Int) -> [Int] {
  decreases max(row.size - at, 0)

  claim result.size == 2 * reach + 1

  if not 0 <= at < row.size - 1 { return no_scores(reach) }
  next = row[at + 1]
  onward = with_votes(best_after(row, reach, at + 1), next.votes, reach)
  crossed(onward, -next.link.shift, next.link.weight)
}

// For each fold of a cell, the most that the whole row can earn.
spec fn best_through(row: [Evidence], reach: Reach, at: Int) -> [Int] {
  claim result.size == 2 * reach + 1

  range_list(0, 2 * reach + 1).map(
    slot => (best_up_to(row, reach, at).get(slot) else 0)
      + (best_after(row, reach, at).get(slot) else 0)
  )
}

// The best fold for the cell before `at`, and for the one after it, if `at` has this fold.
spec fn fold_before(row: [Evidence], reach: Reach, at: Int, fold: Int) -> Int {
  claim -reach <= result <= reach

  link = row.get(at)?.link else return 0
  source(best_up_to(row, reach, at - 1), link.shift, link.weight, fold + reach) - reach
}

spec fn fold_after(row: [Evidence], reach: Reach, at: Int, fold: Int) -> Int {
  claim -reach <= result <= reach

  next = row.get(at + 1) else return 0
  onward = with_votes(best_after(row, reach, at + 1), next.votes, reach)
  source(onward, -next.link.shift, next.link.weight, fold + reach) - reach
}

// The fold of `cell` in a best choice among those that give `at` this fold.
spec fn traced_fold(row: [Evidence], reach: Reach, at: Int, fold: Int, cell: Int) -> Int {
  decreases (cell - at).abs()

  claim cell == at or -reach <= result <= reach

  if cell < at {
    fold_before(row, reach, cell + 1, traced_fold(row, reach, at, fold, cell + 1))
  } else if cell > at {
    fold_after(row, reach, cell - 1, traced_fold(row, reach, at, fold, cell - 1))
  } else {
    fold
  }
}

spec fn traced(row: [Evidence], reach: Reach, at: Int, fold: Int) -> Choice {
  Choice { folds: range_list(0, row.size).map(cell => traced_fold(row, reach, at, fold, cell)) }
}

proof fn pass_outward(row: [Evidence], reach: Reach, folds: [Int], at: Int) {
  require is_choice(folds, row, reach), 0 <= at < row.size

  spec best = best_up_to(row, reach, at)[folds[at] + reach]
  claim earned(row, folds, at + 1) <= best
  claim if every cell in 0..at {
    folds[cell] == fold_before(row, reach, cell + 1, folds[cell + 1])
  } {
    earned(row, folds, at + 1) == best
  }

  if at > 0 { pass_outward(row, reach, folds, at - 1) }
}

proof fn pass_inward(row: [Evidence], reach: Reach, folds: [Int], at: Int) {
  require is_choice(folds, row, reach), 0 <= at < row.size
  decreases row.size - at

  spec best = best_after(row, reach, at)[folds[at] + reach]
  spec rest = earned(row, folds, row.size) - earned(row, folds, at + 1)
  claim rest <= best
  claim if every cell in at + 1..row.size {
    folds[cell] == fold_after(row, reach, cell - 1, folds[cell - 1])
  } {
    rest == best
  }

  if at + 1 < row.size { pass_inward(row, reach, folds, at + 1) }
}

proof fn no_choice_earns_more(row: [Evidence], reach: Reach, folds: [Int], at: Int) {
  require is_choice(folds, row, reach), 0 <= at < row.size

  claim earned(row, folds, row.size) <= best_through(row, reach, at)[folds[at] + reach]

  pass_outward(row, reach, folds, at)
  pass_inward(row, reach, folds, at)
}

proof fn some_choice_earns_it(row: [Evidence], reach: Reach, at: Int, fold: Int) {
  require 0 <= at < row.size, -reach <= fold <= reach

  spec folds = traced(row, reach, at, fold).folds
  claim is_choice(folds, row, reach) and folds[at] == fold
  claim earned(row, folds, row.size) == best_through(row, reach, at)[fold + reach]

  pass_outward(row, reach, folds, at)
  pass_inward(row, reach, folds, at)
}

proof fn unbeaten_is_sole_best(best: [Int], row: [Evidence], reach: Reach, at: Int) {
  require is_unbeaten(best, row, reach, at)

  spec scores = best_through(row, reach, at)
  claim is_sole_best(scores, best[at] + reach)

  no_choice_earns_more(row, reach, best, at)
  prove every slot in 0..scores.size {
    slot == best[at] + reach or scores[slot] < scores[best[at] + reach]
  } by {
    some_choice_earns_it(row, reach, at, slot - reach)
  }
}

proof fn sole_best_is_unbeaten(row: [Evidence], reach: Reach, at: Int, fold: Int) {
  require 0 <= at < row.size, is_sole_best(best_through(row, reach, at), fold + reach)

  spec best = traced(row, reach, at, fold).folds
  claim is_unbeaten(best, row, reach, at) and best[at] == fold

  some_choice_earns_it(row, reach, at, fold)
  prove every rival: Choice {
    if is_choice(rival.folds, row, reach) and rival.folds[at] != fold {
      earned(row, rival.folds, row.size) < earned(row, best, row.size)
    }
  } by {
    no_choice_earns_more(row, reach, rival.folds, at)
  }
}

proof fn wins_by_the_passes(row: [Evidence], reach: Reach, at: Int, fold: Int) {
  require 0 <= at < row.size

  spec is_best = is_sole_best(best_through(row, reach, at), fold + reach)
  claim wins(row, reach, at, fold) == is_best

  if is_best { sole_best_is_unbeaten(row, reach, at, fold) }
  prove every best: Choice {
    if is_unbeaten(best.folds, row, reach, at) and best.folds[at] == fold { is_best }
  } by {
    unbeaten_is_sole_best(best.folds, row, reach, at)
  }
}
