// Runs the real main, which only this file can name, on a simulated machine. The tests that do so
// are in end_to_end/, with a file for each subject.
import server/scenarios

pub fn run_on_machine(settings: [Text], beside: concurrent fn(), scene: fn()) {
  scenarios.run(main, autostart: false, settings: settings, beside: beside, scene)
}
