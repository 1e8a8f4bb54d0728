// The tests of whole runs are in scenarios/, with a file for each subject. They run the real main
// on a simulated machine, with simulated calculators.
import server/scenarios
import ./scenarios/calculator { calculator_main }

pub fn with_machine(scene: fn()) {
  scenarios.run(main, autostart: false, other_programs: calculator_main, scene)
}
