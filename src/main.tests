// The tests that run the real main are in scenes/, by subject. Only this file can name it.
import server/scenarios

// Runs the scene on a simulated machine that has the command, and no files.
pub fn with_command(scene: fn()) { scenarios.run(main, autostart: false, scene) }
