import ./helpers { judged, shown }

fn flagged(words: Str) -> Text {
  (beam, cells) = judged(words)
  shown(flag_strays(beam, cells))
}

test "a run of up to 16 cells is flagged as sent if it strays, and a longer one is left" {
  size = each(1, 2, 16)
  expect flagged("0 {"30 ".repeat(size)}0") == "0 {"-20? ".repeat(size)}0"
  expect flagged("0 {"30 ".repeat(17)}0") == "0 {"30 ".repeat(17)}0"
}

test "a run may have flagged values in it, but its ends are trusted" {
  expect flagged("0 20? -10 20? 0") == "0 20? -10? 20? 0"
  expect flagged("0? 30 0") == "0? 30 0"
}

test "a step has to be smaller than the limit" {
  expect flagged("0 25.000001 0") == "0 -24.999999? 0"
  words = each("0 25 0", "0 -25 0", "0 25 30 0", "0 30 25 0")
  expect flagged(words) == words
}

test "a gap, a beam's end, or a reading that misses the far end leaves a run alone" {
  words = each("0 30 . 30 0", "0 . 30 0", "30 30 0", "0 30 30", "0 30 50")
  expect flagged(words) == words
}

// Writes a dash for a cell that's left as it is.
fn restored(words: Str) -> Text {
  (beam, cells) = judged(words)
  restored_folds(beam, cells).map(fold => if fold is some(n) { "{n}" } else { "-" }).join(" ")
}

test "a run of up to 16 strays is restored, however many folds away they are" {
  expect restored("20 -10 10 30 10 -10 20") == "- 1 1 2 1 1 -"
  expect restored("0 {"30 ".repeat(16)}0") == "- {"0 ".repeat(16)}-"
  expect restored("0 {"30 ".repeat(17)}0") == "- {"- ".repeat(17)}-"
}

test "a flagged value restores nothing" {
  expect restored("0 20? -10 20 0") == "- - - - -"
  expect restored("0? 30 0") == "- - -"
}

test "the wind between two cores isn't bent to match them" {
  core = "30 ".repeat(each(1, 8, 16))
  words = "0 {core}0 0 {core}0"
  expect restored(words) == "- {"0 ".repeat(words.words().count() - 2)}-"
}

test "runs that contradict each other are flagged, and neither is restored" {
  expect restored("30 0 30 0") == "- - - -"
  expect flagged("30 0 30 0") == "30 0? -20? 0"
}
