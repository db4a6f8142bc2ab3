// The tests that run the real main on a simulated machine are in src/sessions, a file to a subject.
import server/scenarios { run_command }

pub fn with_tool(scene: fn()) { scenarios.run(main, autostart: false, scene) }

test "it takes no arguments" with scenarios {
  with_tool(() => {
    expect run_command("extra").exit_code == 2
    expect run_command("--help").stdout.contains("raster operations")
  })
}
