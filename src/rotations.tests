// Compares the search with a slow model, which follows README.md word for word.
import random
import ./beam { Aim, Beam, Cell, Limit, Start, Step }
import ./helpers { judged }

data Answered { beam: Beam, cells: List<Cell> }

fn Answered.azimuth(self) -> Number { @beam.aim.azimuth % 360 }

fn Answered.arc_to(self, other: Answered) -> Number { (other.azimuth() - @azimuth() + 360) % 360 }

fn Answered.trusted(self, at: Int) -> Speed? {
  if @cells.get(at) is some(:trusted(speed, _)) { speed } else { none }
}

fn Answered.is_sure(self, at: Int, beams: [Answered]) -> Bool {
  speed = @trusted(at) else return false
  others = beams.filter(other => other.azimuth() != @azimuth())
  before = others.min_by(other => other.arc_to(self)) else return false
  after = others.min_by(other => @arc_to(other)) else return false
  [at - 1, at + 1].all(
    next => @trusted(next) is some(near) and (near - speed).abs() * 2 <= @beam.limit
  )
    and max(before.arc_to(self), @arc_to(after)) <= 5
    and before.trusted(at) is not none
    and after.trusted(at) is not none
}

data ModelPair { from: Number, arc: Number, rotation: Rotation }

fn model_pair(
  left: Answered,
  right: Answered,
  at: Size,
  beams: [Answered],
  query: Query,
) -> ModelPair? {
  (from, to) = (try left.trusted(at), try right.trusted(at))
  arc = left.arc_to(right)
  range = left.beam.aim.start + left.beam.aim.step * at
  width = (F64(range) * F64(arc).to_radians()).round().to_int() else panic("a width is finite")
  if arc == 0 or arc > 30 or Number(width) > query.max_width { return none }

  way = if to > from { 1 } else { -1 }
  differs = [at - 1, at, at + 1].map(cell => {
    left.trusted(cell) is some(a)
      and right.trusted(cell) is some(b)
      and (b - a) * way >= query.min_delta
  })

  if not (differs[1] and (differs[0] or differs[2])) { return none }

  azimuth = (left.azimuth() + arc.div(2, :floor)) % 360
  is_sure = left.is_sure(at, beams) and right.is_sure(at, beams)
  rotation = Rotation { azimuth, range, width, left: from, right: to, is_sure }
  ModelPair { from: left.azimuth(), arc, rotation }
}

fn ModelPair.order(self) -> [Number; 4] {
  [-(@rotation.right - @rotation.left).abs(), @arc, @rotation.range, @from]
}

fn ModelPair.is_rival_of(self, other: ModelPair, query: Query) -> Bool {
  turns: [Number; 3] = [-360, 0, 360]
  (@rotation.range - other.rotation.range).abs() <= query.max_width
    and turns.any(
      turn => @from + turn <= other.from + other.arc and other.from <= @from + turn + @arc
    )
}

fn model(beams: [Answered], query: Query) -> Report {
  var all = List<ModelPair>()
  for left in beams {
    for right in beams {
      for at in 0..left.cells.size {
        if model_pair(left, right, at, beams, query) is some(pair) { all.push(pair) }
      }
    }
  }

  found = all.filter(pair => {
    not all.any(other => other.is_rival_of(pair, query) and other.order() < pair.order())
  })

  ordered = found.sorted_by(pair => pair.order())
  best = ordered.first_items(100).map(pair => pair.rotation)
  Report { beams: beams.size, skipped: 0, found: found.size, best }
}

fn pick(edit rng: random.Rng, choices: [Number]) -> Number { choices[rng.below(choices.size)] }

// There are few speeds, so that pairs often tie.
fn draw_cell(edit rng: random.Rng) -> Cell {
  speed = pick(edit rng, [-20, -10, -10, 0, 0, 0, 10, 10, 10.000001, 20])
  match rng.below(40) {
    0..=2 => :empty
    3..=5 => :flagged(speed)
    6 => :trusted(speed * 10, :low)
    else => :trusted(speed, :high)
  }
}

// The beams have uneven lengths and gaps, come in any order, and may cross north or go all around.
fn draw_beams(edit rng: random.Rng) -> List<Answered> {
  from = pick(edit rng, [0, 90, 345, 358, 359.999995])
  turn = pick(edit rng, [0.000001, 0.5, 1, 2.5, 5, 5.000001, 10, 15, 30])
  start: Start = pick(edit rng, [0, 1000.5, 20_000])
  step: Step = pick(edit rng, [0.5, 250, 1000, 10_000])
  var beams = List<Answered>()
  for at in 0..12 {
    if rng.below(6) == 0 { continue }
    azimuth = (from + turn * at) % 360
    aim = Aim {
      azimuth: if azimuth == 0 { pick(edit rng, [0, 360]) } else { azimuth },
      elevation: 0,
      start,
      step,
    }

    limit: Limit = pick(edit rng, [20, 40, 150])
    cells = List.filled_by(12 - rng.below(4) * rng.below(4), _ => draw_cell(edit rng))
    beams.push(Answered {
      beam: Beam { aim, limit, speeds: cells.map(cell => cell.speed()) },
      cells,
    })
  }

  rng.shuffle(edit beams)
  beams.truncate(rng.below(40))
  beams
}

test "the search agrees with the model" (seed: u32) {
  var rng = random.new(seed)
  for _ in 0..10 {
    beams = draw_beams(edit rng)
    var sweep = Sweep()
    for answered in beams { sweep.add(answered.beam, answered.cells) }

    query = Query {
      min_delta: pick(edit rng, [1, 10, 20, 20.000001, 30]),
      max_width: pick(edit rng, [1, 249.999999, 250, 349, 500, 1000, 2000, 20_000]),
    }

    expect find(sweep, query) == model(beams, query)
  }
}

// Each line is an azimuth and its cells, as in "90: 1 . 2?".
fn sweep_of(lines: Str, start: Start = 1000, step: Step = 250) -> Sweep {
  var sweep = Sweep()
  for line in lines.lines() {
    (azimuth, some(words)) = line.cut(':') else panic("{line} has no cells")
    (beam, cells) = judged(words)
    aim = Aim {
      azimuth: Number.read(azimuth) else panic("{line} has no azimuth"),
      elevation: 0,
      start,
      step,
    }

    sweep.add(Beam { ..beam, aim }, cells)
  }

  sweep
}

test "a rotation is sure up to each bound, and unsure past any one" {
  lines = """
    85: . 1 .
    90: -7.5 -20 -19
    91: 19 20 7.5
    96: . 2 .
    """
  query = Query { min_delta: 20, max_width: 1000 }
  expect find(sweep_of(lines), query).best.map(rotation => rotation.is_sure) == [true]

  (good, bad) = each(
    ("85:", "84.999999:"),
    ("96:", "96.000001:"),
    ("-7.5", "-7.499999"),
    (" 7.5", " 7.499999"),
    ("-7.5", "-7.5?"),
    (" 7.5", ""),
    (". 1 .", ". 1? ."),
    (". 2 .", "."),
  )
  expect find(sweep_of(lines.replace(good, bad)), query).best.map(rotation => rotation.is_sure)
    == [false]
}

test "a rival hides a pair that it only touches, even if it's hidden itself" {
  query = Query { min_delta: 10, max_width: 1000 }
  chain = "340: 0 0\n10: 40 40\n40: 10 10\n"
  expect find(sweep_of(chain + "70: 30 30"), query).found == 1
  expect find(sweep_of(chain + "40.000001: 10 10\n70: 30 30"), query).found == 2
}

test "a rotation is found at the radar, and at the greatest distance" {
  query = Query { min_delta: 400, max_width: 1 }
  near = find(sweep_of("0: -200 -200\n30: 200 200", start: 0), query)
  expect near.best
    == [Rotation { azimuth: 15, range: 0, width: 0, left: -200, right: 200, is_sure: false }]

  gap = ". ".repeat(4094)
  lines = "359.999999: {gap}200 200\n360: {gap}-200 -200"
  far = find(sweep_of(lines, start: 1_000_000, step: 10_000), query)
  expect far.found == 2
  expect far.best[1] == Rotation {
    azimuth: 359.999999,
    range: 41_950_000,
    width: 1,
    left: 200,
    right: -200,
    is_sure: false,
  }
}
