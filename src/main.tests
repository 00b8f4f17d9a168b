// Runs the real main on a simulated network, disk and clock. The tests that use this are called
// scenes, and scenes/ has a file of them for each subject.
import server/scenarios
import ./scenes/helpers/client { sign_in, token }

const settings: [Str; _] = ["--listen", "127.0.0.1:8090", "TOKENS=center:{token}"]

// The server is running, and the connection "client" has signed in.
pub fn with_server(scenario: fn()) {
  scenarios.run(main, settings: settings, () => {
    sign_in("client")
    scenario()
  })
}

// The data folder has these files, and the server hasn't been started yet.
pub fn with_data(files: [(Str, [u8])], scenario: fn()) {
  scenarios.run(main, autostart: false, settings: settings, () => {
    for (name, contents) in files { scenarios.write_file("data/{name}", contents) }
    scenario()
  })
}
