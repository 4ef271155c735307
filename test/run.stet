// Tries the built server on real sockets, with the largest beams and many radars at once.
import exec
import net
import random
import settings
import tasks
import server/listener

type Client { socket: net.Conn, lines: listener.Connection }

fn connect(port: net.Port, wind: Str) -> Client {
  socket = net.connect("127.0.0.1", port)
  lines = listener.wrap_outgoing(socket.id(), 60s)
  var client = Client { socket, lines }
  client.lines.send("wind {wind}\n")
  if client.read_line() != "ok" { panic("the profile was refused") }
  client
}

fn Client.read_line(edit self) -> Text { @lines.read_line(1 << 20).utf8_lossy() }

fn Client.send_beam(edit self, limit: Int, cells: Str, azimuth: F64 = 90.0) {
  @lines.send("beam az={azimuth.to_fixed(2)} el=0 start=0 step=30 limit={limit} {cells}\n")
  @lines.flush()
}

// Reads a beam's reply, and returns its speeds.
fn Client.read_speeds(edit self) -> Text {
  if not @read_line().starts_with("beam ") { panic("the beam was refused") }
  speeds = @read_line()
  while @read_line() != "end" {}
  speeds.trim_prefix("speeds ")
}

// Each radar has its own wind, and the smallest limit, which takes the most memory.
fn stream_largest_beams(port: net.Port, radar: Int) {
  var client = connect(port, "0:270:{2 * radar + 2}")
  for _ in 0..10 {
    client.send_beam(1, "-0.000001 ".repeat(4096))
    if client.read_speeds() != "{2 * radar + 1}.999999 ".repeat(4096).trim() {
      panic("radar {radar} got wrong speeds")
    }
  }
}

fn check_that_the_longest_codes_fit(port: net.Port) {
  var client = connect(port, "0:0:0")
  client.send_beam(25, "-32768.000000 ".repeat(4096))
  if client.read_speeds() != ". ".repeat(4096).trim() { panic("the codes didn't come back empty") }
}

// These speeds are on the edge of being noise, so the flags spread slowly from the beam's end.
// This many take about 3 s. A full beam of them takes 6 to 8, too near the server's limit of 10.
fn slow_beam(size: Size = 2894) -> Text {
  pattern = "0 0.43 -0.12 0.01 0.14 -0.21 -0.15 -0.18 0.02 -0.3".words().list()
  List.filled_by(size, at => pattern[at % pattern.size]).join(" ")
}

fn check_that_a_slow_beam_holds_nobody_up(port: net.Port) {
  var slow = connect(port, "0:0:0"), quick = connect(port, "0:0:0")
  start = Clock.monotonic()
  slow.send_beam(1, slow_beam())
  _ = tasks.sleep(20ms)
  quick.send_beam(25, "1 2")
  if quick.read_speeds() != "1 2" { panic("the quick radar got wrong speeds") }
  quick_time = Clock.monotonic() - start

  if slow.read_speeds() != slow_beam() { panic("the slow beam was changed") }
  slow_time = Clock.monotonic() - start
  Console.print("quick beam: {quick_time}, slow beam: {slow_time}")
  if quick_time > 1s and quick_time > slow_time / 2 { panic("the quick radar had to wait") }
}

// These would fill the helper threads for a minute. The server is stopped before it has done them.
fn check_that_many_slow_beams_hold_nobody_up(port: net.Port) {
  var quick = connect(port, "0:0:0"), crowd = List<Client>()
  for _ in 0..80 { crowd.push(connect(port, "0:0:0")) }
  for edit slow in crowd { slow.send_beam(1, slow_beam(4094)) }
  _ = tasks.sleep(500ms)

  cells = List.filled(4096, "1").join(" ")
  start = Clock.monotonic()
  for _ in 0..100 {
    quick.send_beam(25, cells)
    if quick.read_speeds() != cells { panic("the quick radar got wrong speeds") }
    if Clock.monotonic() - start > 20s { panic("the quick radar had to wait for the crowd") }
  }

  Console.print("100 quick beams beside 80 slow ones: {Clock.monotonic() - start}")
}

// Sends a sweep of beams with these sizes, `turn` degrees apart. Their speeds are a rough 0 to 4,
// but for one rotation of 14 m/s between the beams 100 and 101.
fn send_sweep(port: net.Port, sizes: [Int], turn: F64) -> Client {
  var client = connect(port, "0:0:0"), rng = random.new(1)
  client.lines.send("sweep\n")
  if client.read_line() != "ok" { panic("the sweep was refused") }
  for beam, size in sizes {
    var cells = List.filled_by(size, _ => "{rng.below(5)}")
    if beam == 100 or beam == 101 {
      for at in 200..204 {
        cells[at] = if beam == 100 { "-5" } else { "9" }
      }
    }

    client.send_beam(50, cells.join(" "), azimuth: turn * F64(beam))
    _ = client.read_speeds()
  }

  client
}

// This query has the most pairs.
fn Client.ask(edit self) {
  @lines.send("rotations delta=1 width=20000\n")
  @lines.flush()
}

fn Client.check_rotations(edit self, counts: Str) {
  heading = @read_line()
  if not heading.starts_with("rotations {counts} ") { panic("the search got: {heading}") }
  best = @read_line()
  if not best.contains(" range=6000 ") or not best.contains(" left=-5 right=9 delta=14 ") {
    panic("the best rotation was: {best}")
  }

  while @read_line() != "end" {}
}

// This sweep takes the most memory to search, and the beam after it takes the most to unfold.
fn check_that_a_full_sweep_fits(port: net.Port) {
  sizes = List.filled_by(1500, beam => if beam % 5 == 0 { 4096 } else { 226 })
  var full = send_sweep(port, sizes, 0.2)
  full.send_beam(1, "-0.000001 ".repeat(4096))
  _ = full.read_speeds()
  full.ask()
  full.check_rotations("beams=1500 skipped=1")
}

fn Client.check_that_search_is_quick(edit self, beside: Str) {
  start = Clock.monotonic()
  @ask()
  @check_rotations("beams=720 skipped=0")
  time = Clock.monotonic() - start
  Console.print("an ordinary search beside {beside}: {time}")

  // It takes under a second, but this allows for a slow and busy machine.
  if time > 10s { panic("the search had to wait for {beside}") }
}

// Returns the reply to a search, and how long it took.
fn Client.time_search(edit self) -> (List<Text>, Duration) {
  start = Clock.monotonic()
  @ask()
  var lines: List<Text> = [@read_line()]
  if not lines[0].starts_with("rotations ") { panic("the search got: {lines[0]}") }
  while lines[lines.size - 1] != "end" { lines.push(@read_line()) }
  (lines, Clock.monotonic() - start)
}

fn check_that_a_long_search_holds_up_a_short_one_briefly(port: net.Port, edit slow: Client) {
  var short = send_sweep(port, List.filled(360, 1840), 1.0)
  (expected, alone) = short.time_search()
  slow.ask()
  _ = tasks.sleep(100ms)
  (lines, beside) = short.time_search()
  Console.print("a short search alone: {alone}, beside a long one: {beside}")
  if lines != expected { panic("the short search got another list") }

  // It may wait a second, and the rest allows for a busy machine.
  if beside - alone > 1.5s { panic("the short search waited too long") }
}

// The slow client hangs up without waiting for its searches.
fn check_that_slow_searches_hold_nobody_up(
  port: net.Port,
  take slow: Client,
  edit ordinary: Client,
) {
  var quick = connect(port, "0:0:0")
  for _ in 0..10 { slow.ask() }

  for _ in 0..20 {
    _ = tasks.sleep(100ms)
    start = Clock.monotonic()
    quick.send_beam(25, "1 2")
    if quick.read_speeds() != "1 2" { panic("the quick radar got wrong speeds") }
    if Clock.monotonic() - start > 1s { panic("the quick radar had to wait for a search") }
  }

  ordinary.check_that_search_is_quick("slow searches")
}

fn main() {
  program = Env.get("PROGRAM") else panic("PROGRAM isn't set")
  port = settings.port("PORT") else panic("PORT isn't set")
  command = exec.any_program(program, ["--listen", "127.0.0.1:{port}"])
  :started(server) = exec.start(command, exec.Start { output: :pipe, error: :inherit })
    else panic("the server didn't start")
  if Exec.stream(server, :output)?.next() is none { panic("the server didn't start") }

  _ = tasks.map_index(50, radar => stream_largest_beams(port, radar))
  check_that_the_longest_codes_fit(port)
  check_that_a_slow_beam_holds_nobody_up(port)
  check_that_a_full_sweep_fits(port)

  var ordinary = send_sweep(port, List.filled(720, 1840), 0.5)

  // This sweep has a billion pairs to try. That takes about 4 s, or too long on a slow machine.
  var slow = send_sweep(port, List.filled(1500, 1000), 0.01)
  check_that_a_long_search_holds_up_a_short_one_briefly(port, edit slow)
  check_that_slow_searches_hold_nobody_up(port, slow, edit ordinary)
  check_that_many_slow_beams_hold_nobody_up(port)
  ordinary.check_that_search_is_quick("80 slow beams")

  if exec.stop(server, :term, 10s) is not :exited(0) { panic("the server didn't stop cleanly") }
}
