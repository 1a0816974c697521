import server/scenarios

// Only this file can name `main`, so the tests in tests/ reach it through here.
pub fn on_machine(files: [(Str, [u8])], scene: fn()) {
  scenarios.run(main, autostart: false, files: files, scene)
}
