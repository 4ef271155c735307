const header = "beam az=10 el=0.5 start=2000 step=250 limit=25"

fn refusal(line: Str) -> Text {
  _ = parse(line) catch e { return e.reason }
  "accepted"
}

test "a beam is read exactly" {
  aim = Aim { azimuth: 10, elevation: 0.5, start: 2000, step: 250 }
  speeds: List<Speed?> = [1.5, none, -0.000001, 26]
  expect parse("{header} 1.5  . -0.000001\t26") == some(:beam(Beam { aim, limit: 25, speeds }))
}

test "a line that isn't a command is told apart from a wrong one" {
  expect parse(each("hello", "BEAM", "quit now")) is none
  expect parse([0xff, 0xfe]) is none
}

test "a wrong field is named" {
  (good, bad, reason) = each(
    ("az=10", "az=360.1", "az must be from 0 to 360"),
    ("az=10", "az=nan", "az must be a number with at most 6 decimals"),
    ("az=10", "10", "expected az="),
    ("el=0.5", "el=-91", "el must be from -90 to 90"),
    ("start=2000", "start=-1", "start must be from 0 to 1000000"),
    ("step=250", "step=0", "step must be above 0 and at most 10000"),
    ("limit=25", "limit=0", "limit must be from 1 to 150"),
    ("limit=25", "limit=151", "limit must be from 1 to 150"),
  )
  expect refusal("{header.replace(good, bad)} 1") == reason
}

test "a wrong cell is refused, and never rounded or emptied" {
  expect refusal("{header} 1 {each("26.01", "-998", "9223372036854")}")
    == "cell 1 is beyond the limit"
  expect refusal("{header} {each("-nan", "1.0000001", "-")}")
    == "cell 0 must be . or a number with at most 6 decimals"
}

test "a code is an empty cell, however its value is written" {
  word = each("-64", "-64.500000", "-999.0", "-999.0000000", "-9.999e3", "-032768")
  expect parse_cell(word, 0, each(1, 25, 62.999999)) is none
}

test "nan in any case, and the large codes, are empty at every limit" {
  nan = each("n", "N") + each("a", "A") + each("n", "N")
  limit = each<Limit>(1, 150)
  for word in [nan[..], "-999", "-9999", "-32768"] { expect parse_cell(word, 0, limit) is none }
}

test "a cell that's nearly a code is refused" {
  expect refusal("{header} nan {each("64", "32768", "-63.999999", "-64.500001", "-99999")}")
    == "cell 1 is beyond the limit"
  expect refusal("{header} -999 {each("+nan", "na", "nann", "nan.0", "-999.0000001")}")
    == "cell 1 must be . or a number with at most 6 decimals"
}

test "a code that the radar could have measured is a speed" {
  (word, speed, lowest) = each<(Str, Speed, Limit)>(("-64", -64, 63), ("-64.5", -64.5, 63.5))
  expect parse_cell(word, 0, lowest - 0.000001) is none
  expect parse_cell(word, 0, each(lowest, 70, 150)) == some(speed)
}

test "the codes are only for cells" {
  expect refusal("{header.replace("el=0.5", "el=-999")} 1") == "el must be from -90 to 90"
  expect refusal("wind 0:0:nan").starts_with("a level must be HEIGHT")
  expect refusal("rotations delta=nan width=1") == "delta must be a number with at most 6 decimals"
  expect parse("wind -999:0:0")
    == some(:wind(Profile { levels: [Level { height: -999, from: 0, strength: 0 }] }))
}

test "a beam has from 1 to 4096 cells" {
  expect refusal(header).starts_with("expected beam ")
  expect refusal(header + " 1".repeat(4096)) == "accepted"
  expect refusal(header + " 1".repeat(4097)) == "a beam has at most 4096 cells"
}

test "a profile is a rising list of levels" {
  levels: List<Level> = [
    Level { height: 0, from: 180, strength: 5 },
    Level { height: 1500, from: 270, strength: 22.5 },
  ]
  expect parse("wind 0:180:5 1500:270:22.5") == some(:wind(Profile { levels }))
  expect refusal("wind") == "expected wind and at least one level"
  expect refusal("wind 5:0:0 {each(4, 5)}:0:0") == "each level must be higher than the one before"
  expect refusal("wind {each("0:0", "0:0:0:0", "0::0")}").starts_with("a level must be HEIGHT")
  expect refusal("wind 100001:0:0") == "a level's height must be from -100000 to 100000"
  expect refusal("wind 0:361:0") == "a level's direction must be from 0 to 360"
  expect refusal("wind 0:0:-1") == "a level's speed must be from 0 to 150"
}

test "a wind or a beam is read or refused whatever is in it, and is never an unknown command" (
  damage: List<u8>,
) {
  line = concat([each("wind ", "wind 0:0:", "beam ", "{header} 1 "), damage])
  request = parse(line) catch Invalid(_) { return }
  expect request is some(:wind(_) | :beam(_))
  expect line.is_ascii()
}

test "any two levels are read as they were written, if they rise" (low: Level, high: Level) {
  words = [low, high].map(level => "{level.height}:{level.from}:{level.strength}")
  line = "wind {words.join(" ")}"
  if low.height < high.height {
    expect parse(line) == some(:wind(Profile { levels: [low, high] }))
  } else {
    expect refusal(line) == "each level must be higher than the one before"
  }
}

test "a query is read exactly, and only within its bounds" {
  expect parse("rotations delta=1 width=20000")
    == some(:rotations(Query { min_delta: 1, max_width: 20_000 }))
  expect parse("rotations delta=400 width=1.5")
    == some(:rotations(Query { min_delta: 400, max_width: 1.5 }))
  expect refusal("rotations delta={each("0.999999", "400.000001")} width=1")
    == "delta must be from 1 to 400"
  expect refusal("rotations delta=1 width={each("0.999999", "20000.000001")}")
    == "width must be from 1 to 20000"
  expect refusal("rotations {each("", "delta=1", "delta=1 width=1 now")}")
    == "expected rotations delta=D width=W"
  expect refusal("rotations width=1 delta=1") == "expected delta="
}

test "a sweep or a query is read or refused whatever is in it, and is never an unknown command" (
  damage: List<u8>,
) {
  line = concat([each("sweep ", "rotations ", "rotations delta=1 width=1"), damage])
  request = parse(line) catch Invalid(_) { return }
  expect request is some(:sweep | :rotations(_))
}
