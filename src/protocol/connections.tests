// How lines are read, and how a connection ends.
import net
import tasks
import server/scenarios { checkpoint, send_sigterm, wait, write_bytes }
import ../main { with_server }
import ./client { answer, beam_line, send, set_wind }
import ./samples { Actions, line_for }

test "a beam comes back, however its line was split" with scenarios {
  with_server(() => {
    set_wind("a", "0:270:25")
    line = beam_line(90, "21.50 . -23")
    expect send("a", line[..20]) == ""
    expect send("a", line[20..]) == answer(90, "21.5 . 27", "L.L")
  })
}

test "quit, an unknown command and an endless line close the connection" with scenarios {
  (line, last_words) = each(
    ("quit", "bye\n"),
    ("hello", "error unknown command\n"),
    ("1".repeat(65_537), "error the line is too long\n"),
  )
  with_server(() => {
    reply = write_bytes("a", "{line}\n{beam_line(90, "1")}", 1s)
    expect reply.bytes() == last_words
    expect reply.is_closed()
  })
}

test "a line of 64 KiB is carried out, and nothing is after an unknown command" with scenarios {
  with_server(() => {
    set_wind("a")
    expect send("a", "{"sweep".pad_end(65_536)}\n") == "ok\n"
    reply = write_bytes("a", "reset now\nsweep\n", 1s)
    expect reply.bytes() == "error unknown command\n" and reply.is_closed()
  })
}

test "a browser's request or handshake is closed without a word" with scenarios {
  first = each<List<u8>>(
    concat(["POST / HTTP/1.1\r\nHost: a\r\n\r\nwind 0:0:0\nsweep"]),
    concat([[0x16, 3, 1, 2, 0, 1, 0, 1, 0xfc, 3, 3], "x".repeat(506)]),
  )
  with_server(() => {
    reply = write_bytes("a", first, 1s)
    expect reply.bytes().is_empty() and reply.is_closed()
  })
}

test "a radar may pause for up to 15 minutes" with scenarios {
  with_server(() => {
    set_wind("a")
    wait(14m)
    expect send("a", "") == ""
    wait(1m)
    expect send("a", "") == "error silent for too long\n"
  })
}

test "half a line is given a minute" with scenarios {
  with_server(() => {
    set_wind("a")
    expect send("a", "beam az=90") == ""
    wait(55s)
    expect send("a", "") == ""
    wait(5s)
    expect send("a", "") == "error silent for too long\n"
  })
}

test "a shutdown doesn't wait for an idle client" with scenarios {
  with_server(() => {
    set_wind("a")
    since = checkpoint()
    send_sigterm()
    expect since.exit_codes() == [0]
    expect checkpoint().at - since.at < 1000
  })
}

// Sends text on a new connection and closes its sending side. Returns all that arrives until the
// server closes the other side.
fn send_and_finish(text: [u8]) -> Text {
  socket = net.connect("127.0.0.1", scenarios.port)
  expect Net.write(socket, text) is :sent
  Net.shutdown(socket)

  var replies = List<u8>()
  loop {
    outcome = tasks.limit_waits(1s, () => Net.read(socket, edit replies, 4096))
    if outcome is :closed { return replies.utf8_lossy() }
    expect outcome is :ok(_)
  }
}

const no_newline = "error the last line has no newline\n"

test "a last line with no newline gets an error, and isn't carried out" with scenarios {
  line = each(beam_line(88, "5 6 7").trim(), "rotations delta=30 width=2000", "quit\r")
  with_server(() => {
    expect send_and_finish("wind 0:0:0\n{line}") == "ok\n{no_newline}"
  })
}

test "a blank after the last newline gets no error" with scenarios {
  blank = each("", "   ", " \t\r")
  with_server(() => { expect send_and_finish("wind 0:0:0\n{blank}") == "ok\n" })
}

test "a stream that's cut anywhere has every line answered, and only whole ones carried out" (
  actions: Actions,
  cut: u16,
) with scenarios {
  whole = "wind 0:0:0\n" + actions.map(action => " {line_for(action, 90)}").join("")
  sent = whole[..cut % (whole.size + 1)]
  end = sent.find_last('\n').map(at => at + 1) else 0
  with_server(() => {
    expect send_and_finish(sent)
      == send("whole lines", sent[..end]) + if sent[end..].is_blank() { "" } else { no_newline }
  })
}
