// The tests in protocol/ run the real main on a simulated network and clock. There's a file for
// each subject, and protocol/client.tests has the helpers that they all use.
import server/scenarios

pub fn with_server(scenario: fn()) {
  scenarios.run(main, settings: ["--listen", "127.0.0.1:8090"], scenario)
}
