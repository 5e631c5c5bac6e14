// How the tests in scenes/ run the real server, on a simulated network, disk and clock. That folder
// has a file for each group of routes, and others for privacy, crashes and every route at once.
import server/scenarios

pub fn with_server(scene: fn()) { scenarios.run(main, scene) }

pub fn with_settings(given: [Str], autostart: Bool = true, scene: fn()) {
  scenarios.run(main, autostart, settings: given, scene)
}
