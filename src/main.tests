// The tests of the whole command are in command/, with a file for each group of rules.
import server/scenarios

// Runs a scene on a simulated machine that has the real main.
pub fn with_tool(scene: fn()) { scenarios.run(main, autostart: false, scene) }
