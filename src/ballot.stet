// Weighs the evidence about a row of cells all at once, and says which folds it settles.
//
// A cell's fold is how many times twice the limit has to be added to it. A choice of folds for the
// whole row earns the weight of each vote and link that it agrees with. The best choice for each
// cell is found exactly, in one sweep outward and one back, as in the Viterbi algorithm.

// Backs one fold of one cell.
pub data Vote { fold: Int, weight: Size }

// Backs a cell's fold being `shift` more than that of the cell before it.
pub data Link { shift: Int, weight: Size }

pub const no_link: Link = Link { shift: 0, weight: 0 }

pub data Evidence { votes: List<Vote>, link: Link }

// Only the folds from `-reach` to `reach` are considered.
pub type Reach = Int where 1 <= it <= 1000

// Returns each cell's fold, or none where the evidence conflicts or there is none. A fold is
// settled if it wins outright, and wins again when all that lost is counted twice.
pub fn settle(take row: List<Evidence>, reach: Reach) -> List<Int?> {
  first = winners(row, reach)
  for at, edit cell in row {
    for edit vote in cell.votes {
      if first[at] != some(vote.fold) { vote.weight *= 2 }
    }

    if at > 0 and not cell.link.holds(first[at - 1], first[at]) { cell.link.weight *= 2 }
  }

  second = winners(row, reach)
  List.filled_by(row.size, at => if first[at] == second[at] { first[at] } else { none })
}

fn Link.holds(self, before: Int?, after: Int?) -> Bool {
  before is some(from) and after is some(to) and to - from == @shift
}

// Returns the fold that each cell has in the best choice, or none if equally good choices differ.
fn winners(row: [Evidence], reach: Reach) -> List<Int?> {
  width = 2 * reach + 1
  var scores = List.filled(width, 0)

  // For each cell and fold, the most that the cell and those before it can earn.
  var outward = List.filled(row.size * width, 0)
  for at, cell in row {
    edit own = outward[at * width..(at + 1) * width]
    if at > 0 { cross(scores, cell.link.shift, cell.link.weight, edit own) }
    add_votes(cell.votes, reach, edit own)
    for slot in 0..width { scores[slot] = own[slot] }
  }

  // For each fold of the current cell, the most that the cells after it can earn.
  var inward = List.filled(width, 0), folds = List<Int?>.filled(row.size, none)
  for at, cell in reverse row {
    for slot in 0..width { scores[slot] = outward[at * width + slot] + inward[slot] }
    folds[at] = sole_best(scores).map(slot => slot - reach)

    add_votes(cell.votes, reach, edit inward)
    cross(inward, -cell.link.shift, cell.link.weight, edit scores)
    swap(edit inward, edit scores)
  }

  folds
}

// Carries scores to the next cell, whose folds each either keep the link or break it.
fn cross(scores: [Int], shift: Int, weight: Size, edit next: [Int]) {
  broken = scores.max() else panic("there are at least three folds")
  for slot, edit score in next {
    score = if scores.get(slot - shift) is some(kept) { max(kept + weight, broken) } else { broken }
  }
}

fn add_votes(votes: [Vote], reach: Reach, edit scores: [Int]) {
  for vote in votes {
    if -reach <= vote.fold <= reach { scores[vote.fold + reach] += vote.weight }
  }
}

fn sole_best(scores: [Int]) -> Int? {
  best = try scores.max()
  if scores.count(score => score == best) == 1 { scores.find(best) } else { none }
}
