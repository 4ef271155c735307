// Tilts from one beam to the next, and profiles whose wind changes with height.
import sim
import tasks
import server/scenarios
import ../main { with_server }
import ./client { answer, ask, beam_line, begin_sweep, equal_cells, listing, send, set_wind }

test "a beam at another elevation counts if the profile is within a third of the limit"
    with scenarios {
  (aloft, marks) = each((8, "HHH"), (9, "LLL"))
  with_server(() => {
    set_wind("a", "500:270:0 1000:270:{aloft}")
    _ = send("a", beam_line(90, "4 4 4", el: 0, start: 40_000))
    expect send("a", beam_line(90, "4 4 4", el: 2, start: 40_000))
      == answer(90, "4 4 4", marks, el: 2)
  })
}

test "the profile in force judges a tilt" with scenarios {
  (sheared, calm) = ("500:270:0 1000:270:9", "0:0:0")
  (before, after, marks) = each((sheared, calm, "HHH"), (calm, sheared, "LLL"))
  with_server(() => {
    set_wind("a", before)
    _ = send("a", beam_line(90, "4 4 4", el: 0, start: 40_000))
    set_wind("a", after)
    expect send("a", beam_line(90, "4 4 4", el: 2, start: 40_000))
      == answer(90, "4 4 4", marks, el: 2)
  })
}

const wind_aloft = "2000:270:0 4000:270:45"

test "a beam that tilts up into a gale isn't folded to match the calm below" with scenarios {
  with_server(() => {
    set_wind("a", wind_aloft)
    for azimuth in 87..90 {
      _ = send("a", beam_line(F64(azimuth), equal_cells(68, 0), start: 70_000, step: 500))
    }

    near = "{equal_cells(20, 0)} 5 10 15 20 25"
    sent = "{near} -20 -15 -10 {equal_cells(40, -5)}"
    expect send("a", beam_line(90, sent, el: 2.5, start: 70_000, step: 500))
      == answer(90, "{near} 30 35 40 {equal_cells(40, 45)}", "L".repeat(68), el: 2.5)
  })
}

// The true speeds of `wind_aloft` along a beam of 500 cells, rounded to 0.5 m/s.
fn speeds_aloft(azimuth: F64, elevation: F64) -> List<F64> {
  (radius, tilt) = (6_371_000.0 * 4.0 / 3.0, elevation.to_radians())
  List.filled_by(500, at => {
    range = 1000.0 + 250.0 * F64(at)
    height = (range * range + radius * radius + 2.0 * range * radius * tilt.sin()).sqrt() - radius
    strength = 45.0 * ((height - 2000.0) / 2000.0).clamp(0.0, 1.0)
    (2.0 * strength * azimuth.to_radians().sin() * tilt.cos() + 0.5).floor() / 2.0
  })
}

test "the sweep after a tilt is all trusted and right, with no reset" with scenarios {
  set_time_limit(120s)
  sim.allow_panics(4)  // Each search is moved to another lane, which stops two tasks.
  with_server(() => {
    for elevation in [0.5, 2.5] {
      set_wind("a", wind_aloft)
      begin_sweep("a")
      for turn in 0..360 {
        azimuth = F64((90 + turn) % 360)
        truth = speeds_aloft(azimuth, elevation)
        sent = truth.map(speed => "{speed - 50.0 * (speed / 50.0).round()}").join(" ")
        reply = send("a", beam_line(azimuth, sent, el: elevation, start: 1000))
        expect reply.lines()[1] == "speeds {truth.map(speed => "{speed}").join(" ")}"
        expect not reply.has('?')
      }

      expect ask("a", 20, 4000) == listing(360, [])
    }
  })
}

const false_shear = "1000:90:15 2000:270:20"

// Two echoes of 20 equal cells, with 30 empty cells between them.
fn two_echoes(near: Int, far: Int) -> Text {
  "{equal_cells(20, near)} {". ".repeat(30)}{equal_cells(20, far)}"
}

test "calm air isn't folded across a gap by a shear that's only in the profile" with scenarios {
  with_server(() => {
    set_wind("a", false_shear)
    expect send("a", beam_line(90, two_echoes(0, 0), el: 10, start: 250))
      == answer(90, two_echoes(0, 0), "L".repeat(20) + ".".repeat(30) + "?".repeat(20), el: 10)
  })
}

test "a wind that has the profile's shear is trusted on both sides of a gap" with scenarios {
  with_server(() => {
    set_wind("a", false_shear)
    expect send("a", beam_line(90, two_echoes(-15, 20), el: 10, start: 250))
      == answer(90, two_echoes(-15, 20), "L".repeat(20) + ".".repeat(30) + "L".repeat(20), el: 10)
  })
}

test "calm air isn't folded between touching cells by a sharp shear in the profile" with scenarios {
  with_server(() => {
    set_wind("a", "1000:90:15 1050:270:20")
    expect send("a", beam_line(90, equal_cells(40, 0), el: 15, start: 100))
      == answer(90, equal_cells(40, 0), "L".repeat(16) + "?".repeat(24), el: 15)
  })
}
