// Weighs the evidence about a row of cells all at once, and says which folds it settles.
//
// A cell's fold is how many times twice the limit has to be added to it. A choice of folds for the
// whole row earns the weight of each vote and link that it agrees with. The best choice for each
// cell is found exactly, in one pass outward and one back, as in the Viterbi algorithm.
part proofs/settling, proofs/passes

// Backs one fold of one cell.
pub data Vote { fold: Int, weight: Size }

// Backs a cell's fold being `shift` more than that of the cell before it.
pub data Link { shift: Int, weight: Size }

pub const no_link: Link = Link { shift: 0, weight: 0 }

pub data Evidence { votes: List<Vote>, link: Link }

// Only the folds from `-reach` to `reach` are considered.
pub type Reach = Int where 1 <= it <= 1000

// A fold for each cell of a row.
pub spec data Choice { folds: List<Int> }

spec fn is_choice(folds: [Int], row: [Evidence], reach: Reach) -> Bool {
  folds.size == row.size and every fold in folds { -reach <= fold <= reach }
}

spec fn backing(votes: [Vote], fold: Int) -> Int {
  claim result >= 0

  votes.sum(vote => if vote.fold == fold { vote.weight } else { 0 })
}

// The weight of the votes and links that a choice agrees with, among the first `size` cells.
spec fn earned(row: [Evidence], folds: [Int], size: Int) -> Int {
  decreases max(size, 0)

  if not 0 < size <= min(row.size, folds.size) { return 0 }
  at = size - 1
  keeps_link = at > 0 and folds[at] - folds[at - 1] == row[at].link.shift
  earned(row, folds, at)
    + backing(row[at].votes, folds[at])
    + if keeps_link { row[at].link.weight } else { 0 }
}

// This choice earns more than any that gives the cell `at` another fold.
spec fn is_unbeaten(best: [Int], row: [Evidence], reach: Reach, at: Int) -> Bool {
  is_choice(best, row, reach) and 0 <= at < row.size and every rival: Choice {
    if is_choice(rival.folds, row, reach) and rival.folds[at] != best[at] {
      earned(row, rival.folds, row.size) < earned(row, best, row.size)
    }
  }
}

spec fn wins(row: [Evidence], reach: Reach, at: Int, fold: Int) -> Bool {
  opaque

  any best: Choice {
    is_unbeaten(best.folds, row, reach, at) and best.folds[at] == fold
  }
}

// No vote or link with any weight is against this choice, and each cell has a vote or a link.
pub spec fn is_unanimous(folds: [Int], row: [Evidence], reach: Reach) -> Bool {
  is_choice(folds, row, reach) and every at in 0..row.size { backs_only(row[at], folds, at) }
}

pub spec fn backs_only(cell: Evidence, folds: [Int], at: Int) -> Bool {
  is_linked = at > 0 and cell.link.weight > 0
  0 <= at < folds.size
    and (every vote in cell.votes { vote.weight == 0 or vote.fold == folds[at] })
    and if is_linked {
      folds[at] - folds[at - 1] == cell.link.shift
    } else {
      any vote in cell.votes { vote.weight > 0 }
    }
}

// The weight of the links on a cell's two sides.
spec fn linkage(row: [Evidence], at: Int) -> Int {
  (if at > 0 { row.get(at)?.link.weight else 0 } else { 0 }) + (row.get(at + 1)?.link.weight else 0)
}

// Returns each cell's fold, or none where the evidence conflicts or there is none. A fold is
// settled if it wins outright, and wins again when all that lost is counted twice.
pub fn settle(take row: List<Evidence>, reach: Reach) -> List<Int?> {
  claim result.size == (old row).size
  claim every at in 0..result.size, fold: Int {
    (result[at] == some(fold))
      == (wins(old row, reach, at, fold)
        and wins(recounted(old row, winners(old row, reach)), reach, at, fold))
  }

  // A fold is never settled over a rival with half its votes, unless links make up the difference.
  claim every at in 0..result.size, rival in -reach..=reach {
    if result[at] is some(fold) and fold != rival {
      2 * backing((old row)[at].votes, rival)
        < backing((old row)[at].votes, fold) + 2 * linkage(old row, at)
    }
  }

  // Evidence that all agrees settles every cell.
  claim every choice: Choice {
    if is_unanimous(choice.folds, old row, reach) {
      every at in 0..result.size { result[at] == some(choice.folds[at]) }
    }
  }

  spec given = row
  first = winners(row, reach)
  recount = recounted(row, first)
  second = winners(recount, reach)
  prove every choice: Choice {
    if is_unanimous(choice.folds, given, reach) {
      every at in 0..first.size {
        first[at] == some(choice.folds[at]) and second[at] == some(choice.folds[at])
      }
    }
  } by {
    unanimous_choice_wins(choice.folds, given, reach)
    unanimous_choice_wins(choice.folds, recount, reach)
  }

  prove every at in 0..first.size, rival in -reach..=reach {
    if first[at] is some(fold) and second[at] == first[at] and fold != rival {
      2 * backing(given[at].votes, rival) < backing(given[at].votes, fold) + 2 * linkage(given, at)
    }
  } by {
    if first[at] is some(fold) and second[at] == first[at] and fold != rival {
      links_make_up_the_difference(recount, reach, at, fold, rival)
      losers_count_twice(given[at].votes, recount[at].votes, first[at], fold)
    }
  }

  List.filled_by(first.size, at => if first[at] == second[at] { first[at] } else { none })
}

// Doubles the weight of each vote and link that isn't for the folds that `won`.
fn recounted(take row: List<Evidence>, won: [Int?]) -> List<Evidence> {
  proved require won.size == row.size

  claim is_recount(result, old row, won)

  for at, edit cell in row {
    invariant every later in at..row.size { identical(row[later], (old row)[later]) }

    double_losers(edit cell.votes, won[at])
    if at > 0 and not cell.link.holds(won[at - 1], won[at]) { cell.link.weight *= 2 }
  }

  row
}

fn double_losers(edit votes: [Vote], won: Int?) {
  claim are_recounted(votes, old votes, won)

  for edit vote in votes {
    if won != some(vote.fold) { vote.weight *= 2 }
  }
}

spec fn is_recount(recount: [Evidence], row: [Evidence], won: [Int?]) -> Bool {
  recount.size == row.size == won.size
    and every at in 0..row.size { is_recounted(recount[at], row[at], won, at) }
}

spec fn is_recounted(now: Evidence, was: Evidence, won: [Int?], at: Int) -> Bool {
  if not 0 <= at < won.size { return false }
  has_held =
    at == 0 or (won[at - 1] is some(from) and won[at] is some(to) and to == from + was.link.shift)
  are_recounted(now.votes, was.votes, won[at])
    and now.link.shift == was.link.shift
    and now.link.weight == if has_held { was.link.weight } else { 2 * was.link.weight }
}

spec fn are_recounted(now: [Vote], was: [Vote], won: Int?) -> Bool {
  now.size == was.size and every at, vote in was {
    now[at].fold == vote.fold
      and now[at].weight == if won == some(vote.fold) { vote.weight } else { 2 * vote.weight }
  }
}

fn Link.holds(self, before: Int?, after: Int?) -> Bool {
  before is some(from) and after is some(to) and to - from == @shift
}

// Returns the fold that each cell has in the best choice, or none if equally good choices differ.
fn winners(row: [Evidence], reach: Reach) -> List<Int?> {
  claim result.size == row.size
  claim every at in 0..row.size, fold: Int {
    (result[at] == some(fold)) == wins(row, reach, at, fold)
  } by {
    wins_by_the_passes(row, reach, at, fold)
  }

  width = 2 * reach + 1
  var scores = List.filled(width, 0)

  // For each cell and fold, the most that the cell and those before it can earn.
  var outward = List.filled(row.size * width, 0)
  for at, cell in row {
    invariant if at == 0 {
      every score in outward { score == 0 }
    } else {
      scores == best_up_to(row, reach, at - 1)
    }

    invariant every done in 0..at, slot in 0..width {
      outward[done * width + slot] == best_up_to(row, reach, done)[slot]
    }

    edit own = outward[at * width..(at + 1) * width]
    if at > 0 { cross(scores, cell.link.shift, cell.link.weight, edit own) }
    add_votes(cell.votes, reach, edit own)
    for slot in 0..width { scores[slot] = own[slot] }
  }

  // For each fold of the current cell, the most that the cells after it can earn.
  var inward = List.filled(width, 0), folds = List<Int?>.filled(row.size, none)
  for at, cell in reverse row {
    invariant at == 0 or inward == best_after(row, reach, at - 1)

    // A cell gets the fold through which the whole row earns the most, if there's just one.
    invariant every done in at..row.size, fold: Int {
      (folds[done] == some(fold)) == is_sole_best(best_through(row, reach, done), fold + reach)
    }

    for slot in 0..width { scores[slot] = outward[at * width + slot] + inward[slot] }
    prove scores == best_through(row, reach, at)
    folds[at] = sole_best(scores).map(slot => slot - reach)

    add_votes(cell.votes, reach, edit inward)
    cross(inward, -cell.link.shift, cell.link.weight, edit scores)
    swap(edit inward, edit scores)
  }

  folds
}

// Carries scores to the next cell, whose folds each either keep the link or break it.
fn cross(scores: [Int], shift: Int, weight: Size, edit next: [Int]) {
  proved require next.size == scores.size

  claim next == crossed(scores, shift, weight)

  broken = scores.max() else panic("there are at least three folds")
  for slot, edit score in next {
    score = if scores.get(slot - shift) is some(kept) { max(kept + weight, broken) } else { broken }
  }
}

fn add_votes(votes: [Vote], reach: Reach, edit scores: [Int]) {
  proved require scores.size == 2 * reach + 1

  claim scores == with_votes(old scores, votes, reach)

  for vote in votes {
    if -reach <= vote.fold <= reach { scores[vote.fold + reach] += vote.weight }
  }
}

fn sole_best(scores: [Int]) -> Int? {
  claim if result is some(slot) { is_sole_best(scores, slot) }
  claim every slot in 0..scores.size {
    if is_sole_best(scores, slot) { result == some(slot) }
  }

  best = try scores.max()
  if scores.count(score => score == best) == 1 { scores.find(best) } else { none }
}
