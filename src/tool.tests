// Helpers for the tests that run the real main on a simulated machine. Each of those begins with
// `with_empty_disk` or `with_tables`, and makes any other file that it needs.
import server/scenarios { CommandResult, run_command, write_file }
import ./main

// Each of these fits one of the tables of `with_tables`, into the file that's named after it.
pub const fit_plan = "fit plan.csv --object Sail --center Earth --tolerance 0.001 --into"
pub const fit_update = "fit update.csv --object sail --center earth --tolerance 0.001 --into"
pub const fit_earth = "fit earth.csv --object earth --center sun --tolerance 0.001 --into"

// A table with velocities, in which the sail goes straight on at 30 km/s.
pub const coasting = """
  time,x,y,z,vx,vy,vz
  2027-01-01T00:00:00Z,0,0,0,0,-30,0
  2027-01-01T00:01:04Z,0,-1920,0,0,-30,0

  """

pub fn with_empty_disk(scene: fn()) { scenarios.run(main.main, autostart: false, scene) }

// The disk starts with three tables, in which nothing moves. No test writes over them.
pub fn with_tables(scene: fn()) {
  with_empty_disk(() => {
    write_file("plan.csv", "time,x,y,z\n2027-03-01,1,2,3\n2027-03-09,1,2,3\n")
    write_file("update.csv", "time,x,y,z\n2027-03-03,4,5,6\n2027-03-05,4,5,6\n")
    write_file("earth.csv", "time,x,y,z\n2027-03-02,100,200,300\n2027-03-07,100,200,300\n")
    scene()
  })
}

// Runs a command that has to succeed.
pub fn output_of(arguments: Str) -> Text {
  outcome = run_command(arguments)
  expect outcome.exit_code == 0 and outcome.stderr == ""
  outcome.stdout
}

pub fn prepare(commands: [Text]) {
  for command in commands { _ = output_of(command) }
}

// Adds a segment to the file "a", in which the object stays at `x` for some days of January 2027.
pub fn fit_still(object: Str, center: Str, first_day: Int, last_day: Int, x: Int) {
  write_file("table", "time,x,y,z\n2027-01-0{first_day},{x},0,0\n2027-01-0{last_day},{x},0,0\n")
  prepare(["fit table --object {object} --center {center} --tolerance 0.001 --into a"])
}

pub fn refusal(exit_code: u8, message: Str) -> CommandResult {
  CommandResult { exit_code, stderr: "sail: {message}\n" }
}

pub fn given_twice(option: Str) -> CommandResult {
  refusal(2, "{option} was given twice (see --help)")
}
