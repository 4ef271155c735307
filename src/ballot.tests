fn cell(votes: [(Int, Size)], shift: Int = 0, link: Size = 0) -> Evidence {
  Evidence {
    votes: votes.map(((fold, weight)) => Vote { fold, weight }),
    link: Link { shift, weight: link },
  }
}

test "a fold needs more than twice the evidence of its rival" {
  expect settle([cell([(1, 21), (0, 10)])], 2) == [some(1)]
  expect settle([cell([(1, 20), (0, 10)])], 2) == [none]
  expect settle([cell([(1, 10), (0, 10)])], 2) == [none]
}

test "nothing is settled without a vote in reach" {
  expect settle([], 2).is_empty()
  expect settle([cell([]), cell([], link: 9)], 2) == [none, none]
  expect settle([cell([(3, 10)])], 2) == [none]
}

test "links carry a vote both ways" {
  row = [cell([]), cell([(0, 1)], shift: 1, link: 9), cell([], shift: 2, link: 9)]
  expect settle(row, 2) == [some(-1), some(0), some(2)]
}

test "the first cell's link leads nowhere, and backs nothing" {
  expect settle([cell([], shift: 1, link: 1), cell([], shift: 1, link: 1)], 1) == [none, none]
}

test "a cell that is pulled both ways is unsettled, and the others aren't" {
  row = [cell([(0, 99)]), cell([], link: 10), cell([(1, 99)], link: 12)]
  expect settle(row, 2) == [some(0), none, some(1)]
}

// The model tries every choice of folds from -1 to 1. What disagrees with `earlier` counts twice.
fn model_winners(row: [Evidence], earlier: [Int?]?) -> List<Int?> {
  var best = -1, agreed = List<Int?>()
  for code in 0..3.pow(row.size) {
    folds = List.filled_by(row.size, at => code / 3.pow(at) % 3 - 1)
    score = model_score(row, folds, earlier)
    if score > best {
      best = score
      agreed = folds.map(fold => some(fold))
    } else if score == best {
      for at, fold in folds {
        if agreed[at] != some(fold) { agreed[at] = none }
      }
    }
  }

  agreed
}

fn model_score(row: [Evidence], folds: [Int], earlier: [Int?]?) -> Int {
  var score = 0
  for at, evidence in row {
    for vote in evidence.votes {
      has_lost = earlier is some(won) and won[at] != some(vote.fold)
      if folds[at] == vote.fold {
        score += vote.weight * if has_lost { 2 } else { 1 }
      }
    }

    link = evidence.link
    if at > 0 and folds[at] == folds[at - 1] + link.shift {
      has_lost = earlier is some(won)
        and (won[at] is none or won[at] != won[at - 1].map(fold => fold + link.shift))
      score += link.weight * if has_lost { 2 } else { 1 }
    }
  }

  score
}

type Fold = Int where -2 <= it <= 2
type Weight = Int where 0 <= it <= 9
type Drawn = List<([(Fold, Weight); 2], Fold, Weight)> where it.size <= 6

test "agrees with trying every choice" (drawn: Drawn) {
  row = drawn.map(((votes, shift, link)) => Evidence {
    votes: votes.map(((fold, weight)) => Vote { fold, weight }),
    link: Link { shift, weight: link },
  })

  first = model_winners(row, none)
  second = model_winners(row, first[..])
  for at, fold in settle(row, 1) {
    expect fold == if first[at] == second[at] { first[at] } else { none }
  }
}
