// A scene is a test that runs the real main on a simulated network and clock. The rest of them are
// in scenes/, by subject.
import server/scenarios { checkpoint, send_sigterm }
import ./scenes/helpers { open_table, receive }

// Other modules can't call main itself.
pub fn run_main() -> u8 { main() }

pub fn with_server(scenario: fn()) {
  scenarios.run(main, settings: ["--listen", "127.0.0.1:8090"], scenario)
}

test "a shutdown tells the clients, and doesn't wait for them" with scenarios {
  with_server(() => {
    _ = open_table("hal")
    since = checkpoint()
    send_sigterm()
    expect receive("hal") == "! The server is shutting down.\n"
    expect since.exit_codes() == [0]
  })
}
