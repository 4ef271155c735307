// Why evidence that agrees settles every fold, and why a strong rival keeps one from being settled.
part of ballot

// A rival falls behind at the first cell where it differs, and never catches up.
proof fn rival_falls_behind(folds: [Int], rival: [Int], row: [Evidence], reach: Reach, size: Int) {
  require is_unanimous(folds, row, reach), is_choice(rival, row, reach), 0 <= size <= row.size

  claim earned(row, rival, size) <= earned(row, folds, size)
  claim if earned(row, rival, size) == earned(row, folds, size) {
    every at in 0..size { rival[at] == folds[at] }
  }

  if size > 0 { rival_falls_behind(folds, rival, row, reach, size - 1) }
}

proof fn unanimous_choice_wins(folds: [Int], row: [Evidence], reach: Reach) {
  require is_unanimous(folds, row, reach)

  claim every at in 0..row.size { wins(row, reach, at, folds[at]) }

  spec best = Choice { folds }
  prove every at in 0..row.size { is_unbeaten(best.folds, row, reach, at) } by {
    prove every rival: Choice {
      if is_choice(rival.folds, row, reach) and rival.folds[at] != folds[at] {
        earned(row, rival.folds, row.size) < earned(row, folds, row.size)
      }
    } by {
      rival_falls_behind(folds, rival.folds, row, reach, row.size)
    }
  }
}

proof fn losers_count_twice(was: [Vote], now: [Vote], won: Int?, fold: Int) {
  require are_recounted(now, was, won)

  claim backing(now, fold)
    == if won is some(winner) and winner == fold {
      backing(was, fold)
    } else {
      2 * backing(was, fold)
    }

  if was.size > 0 {
    losers_count_twice(was[..was.size - 1], now[..now.size - 1], won, fold)
  }
}

// The rest of the row can favor one fold of a cell over another by no more than its two links.
proof fn links_make_up_the_difference(
  row: [Evidence],
  reach: Reach,
  at: Int,
  fold: Int,
  rival: Int,
) {
  require 0 <= at < row.size, wins(row, reach, at, fold), -reach <= rival <= reach, rival != fold

  claim backing(row[at].votes, rival) < backing(row[at].votes, fold) + linkage(row, at)

  wins_by_the_passes(row, reach, at, fold)
  prove best_through(row, reach, at)[rival + reach] < best_through(row, reach, at)[fold + reach]
  spec after = best_after(row, reach, at)
  prove after[fold + reach] <= after[rival + reach] + (row.get(at + 1)?.link.weight else 0)
}
