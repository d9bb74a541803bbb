import cli
import io
import system
import ./course { Course }
import ./level { Coordinate, Position, Speed }
import ./listing
import ./physics
import ./replay
import ./report
import ./style { Style }
import ./survey { Survey }
import ./wording

// Works out where a platform game's hero can get to. LEVEL is a JSON file, or - for standard input.
type Command =
  | check(level: cli.FileOrDash, Detail)      // report what can be reached, in full or with --brief
  | route(level: cli.FileOrDash, ledge: Int)  // show the best route to a ledge
  | list(level: cli.FileOrDash, ledge: Int?)  // list the jumps from one ledge, or from all
  | replay(level: cli.FileOrDash, Takeoff)    // play one jump, frame by frame

data Detail {
  brief: Bool,  // print just a count and a line for each prize, the worst first
}

data Takeoff {
  x: Position,      // where the hero's left side is at takeoff
  y: Position,      // where its feet are
  run: Coordinate,  // running speed, negative for left
  jump: Speed,      // jump strength, or 0 to run off an edge
}

Command is cli.Cli
Detail is cli.Cli
Takeoff is cli.Cli

// The level or the command line can't be used.
data BadInput { message: LogLine }

fn read_course(file: cli.FileOrDash) -> Course {
  source = io.reader_or_stdin(file.path()).read_all() catch e {
    fail BadInput { message: "{file}: {e.reason}" }
  }

  Course(level.parse(source)) catch e { fail BadInput { message: "{file}: {e}" } }
}

fn ledge_id(course: Course, number: Int) -> Size {
  count = course.ledges.areas.size
  if not 1 <= number <= count {
    fail BadInput { message: "there's no ledge {number}: they go from 1 to {count}" }
  }

  number - 1
}

// Returns whether every prize can be reached.
fn print_report(take course: Course, detail: Detail) -> Bool {
  survey = Survey(course)
  if detail.brief {
    Console.print(report.brief(survey).trim_end())
  } else {
    report.whole(survey, section => Console.print(section.trim_end()))
  }

  survey.reaches_every_prize()
}

// Returns whether there is a route.
fn print_route(take course: Course, number: Int) -> Bool {
  id = ledge_id(course, number)
  survey = Survey(course)
  Console.print(report.route_to_ledge(survey, id).trim_end())
  survey.reaches(:ledge(id))
}

fn print_jumps(course: Course, number: Int?) {
  ids: List<Size> = if number is some(given) {
    [ledge_id(course, given)]
  } else {
    course.ledge_ids()
  }

  Console.print(wording.styles_considered(course))
  for text in listing.of_ledges(course, ids) { Console.print("\n{text.trim_end()}") }
}

fn print_replay(course: Course, takeoff: Takeoff) {
  world = course.world
  Takeoff { x, y, run, jump } = takeoff
  if physics.hazard_at(world, x, y) is some(id) {
    name = system.unquoted_line(wording.hazard(course, id))
    fail BadInput { message: "the hero can't stand at x {x}, y {y}, on a hazard: {name}" }
  }

  if not physics.can_stand(world, x, y) {
    fail BadInput { message: "the hero can't stand at x {x}, y {y}" }
  }

  Console.print("frame 0: x {x}, y {y}")
  ending = replay.replay(world, Style { run, strength: jump }, x, y, (frame, body, prizes) => {
    var line = "frame {frame}: x {body.x}, y {body.y}"
    for id in prizes { line.add(", touches {wording.prize(course, id)}") }
    Console.print(line)
  })

  match ending.fate {
    :landed => Console.print("The hero lands.")
    :killed(hazard) => Console.print("The hero dies on {wording.hazard(course, hazard)}.")
    :fallen_out => Console.print("The hero falls out of the level.")
  }
}

fn execute(command: Command) -> u8 {
  match command {
    :check(file, detail) => if not print_report(read_course(file), detail) { return 1 }
    :route(file, ledge) => if not print_route(read_course(file), ledge) { return 1 }
    :list(file, ledge) => print_jumps(read_course(file), ledge)
    :replay(file, takeoff) => print_replay(read_course(file), takeoff)
  }

  0
}

fn main() -> u8 {
  command = cli.read<Command>("jumps") catch e { return cli.report(e) }
  exit_code = execute(command) catch e { return io.report(2, "jumps: {e.message}") }

  // The runtime only reports lost output if the exit code is 0.
  if Stdout.flush() is :failed(reason) {
    return io.report(101, "jumps: the output couldn't be written: {reason}")
  }

  exit_code
}
