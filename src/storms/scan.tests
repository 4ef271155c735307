// Streams made-up beams, and compares what comes back with the truth. The other files in this
// folder each do that for one kind of weather.
import ../beam { Beam, Number, Speed }
import ../profile { Profile }
import ../shear { Note }
import ../stream { Answer, Stream }

// Sends the beams through a new stream, and returns the answer to each.
pub fn answers_to(profile: Profile, beams: [Beam]) -> List<Answer> {
  var stream = Stream(), answers = List<Answer>()
  stream.set_profile(profile)
  for beam in beams {
    answers.push(stream.add(beam) else panic("it has a profile"))
  }

  answers
}

// A made-up scan, with the true speeds along each beam. A cell that has none isn't scored.
pub data Scan { profile: Profile, beams: List<Beam> = [], truths: List<List<Speed?>> = [] }

pub fn Scan.add(edit self, take beam: Beam, take truth: List<Speed?>) {
  @beams.push(beam)
  @truths.push(truth)
}

pub data Score {
  right: Int = 0,
  flagged: Int = 0,
  wrong: Int = 0,
  notes: List<Note> = [],
  spoiled: List<Number> = [],  // how far from the radar each wrong speed lies
  steepest: Number = 0,        // the largest true step between touching cells of a beam
  real: Span = Span {},
  kept: Span = Span {},  // of the speeds that came back trusted and right
}

// The two sides of a rotation are the slowest and the fastest speed in a scan.
pub data Span { low: Speed = 200, high: Speed = -200 }

fn Span.add(edit self, speed: Speed) {
  self = Span { low: min(@low, speed), high: max(@high, speed) }
}

pub fn Scan.score(self) -> Score {
  var score = Score {}
  for turn, answer in answers_to(@profile, @beams) {
    truth = @truths[turn]
    score.notes += answer.notes
    for at, cell in answer.cells {
      expect (cell is :empty) == (@beams[turn].speeds[at] is none)
      real = truth[at] else continue
      score.real.add(real)
      if truth.get(at - 1) is some(some(before)) {
        score.steepest = max(score.steepest, (real - before).abs())
      }

      match cell {
        :empty => {}
        :flagged(_) => score.flagged += 1
        :trusted(speed, _) if speed == real => {
          score.right += 1
          score.kept.add(speed)
        }
        :trusted(_, _) => {
          score.wrong += 1
          score.spoiled.push(@beams[turn].aim.range_of(at))
        }
      }
    }
  }

  score
}
