import cli
import io
import ./level { Coordinate, Level, Position, Speed }
import ./physics
import ./replay
import ./style { Style }
import ./world { World }

// Works out where a platform game's hero can get to. LEVEL is a JSON file, or - for standard input.
type Command =
  | replay(level: cli.FileOrDash, Takeoff)  // play one jump, frame by frame

data Takeoff {
  x: Position,      // where the hero's left side is at takeoff
  y: Position,      // where its feet are
  run: Coordinate,  // running speed, negative for left
  jump: Speed,      // jump strength, or 0 to run off an edge
}

Command is cli.Cli
Takeoff is cli.Cli

// The level or the command line can't be used.
data BadInput { message: LogLine }

fn read_level(file: cli.FileOrDash) -> Level {
  source = io.reader_or_stdin(file.path()).read_all() catch e {
    fail BadInput { message: "{file}: {e.reason}" }
  }

  level.parse(source) catch e { fail BadInput { message: "{file}: {e}" } }
}

fn print_replay(layout: Level, takeoff: Takeoff) {
  world = World(layout)
  Takeoff { x, y, run, jump } = takeoff
  if not physics.can_stand(world, x, y) {
    fail BadInput { message: "the hero can't stand at x {x}, y {y}" }
  }

  Console.print("frame 0: x {x}, y {y}")
  var has_touched = List.filled(layout.prizes.size, false)
  ending = replay.replay(world, Style { run, strength: jump }, x, y, (frame, body, prizes) => {
    var line = "frame {frame}: x {body.x}, y {body.y}"
    for id in prizes.sorted() {
      if not has_touched[id] { line.add(", touches {layout.prizes[id].name}") }
      has_touched[id] = true
    }

    Console.print(line)
  })

  Console.print(
    if ending.has_landed { "The hero lands." } else { "The hero falls out of the level." }
  )
}

fn execute(command: Command) -> u8 {
  match command {
    :replay(file, takeoff) => print_replay(read_level(file), takeoff)
  }

  0
}

fn main() -> u8 {
  command = cli.read<Command>("jumps") catch e { return cli.report(e) }
  execute(command) catch e { io.report(2, "jumps: {e.message}") }
}
