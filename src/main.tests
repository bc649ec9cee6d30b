// Runs the real main on a simulated machine. The tests that use it are in end_to_end/, with a file
// for each subject. The helpers that they share are in driver.tests and setups.tests there.
import server/scenarios { move_clock }

// The machine starts at 09:00 UTC on Monday 1 March 2027.
pub fn with_desk_in(time_zone: Str, scene: fn()) {
  scenarios.run(main, autostart: false, settings: ["TZ={time_zone}"], scene)
}

// Starts at 18:00 on that Monday.
pub fn with_desk(scene: fn()) { with_desk_in("JST-9", scene) }

// Starts at 23:00 on Thursday 7 January 2027.
pub fn with_late_desk(scene: fn()) {
  with_desk(() => {
    move_clock(5h - 24h * 53)
    scene()
  })
}
