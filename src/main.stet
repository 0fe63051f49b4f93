import cli
import cores
import io
import system
import ./blur
import ./bulletin
import ./drift
import ./flow
import ./forecast { Cell, Setup }
import ./grid { Frame }
import ./made_up { Sky, Wind }
import ./motion { Pair, Refinement }
import ./options { Command, Forecast, MakeSky, Velocities }
import ./pgm
import ./plain_flow
import ./trial

// The input can't be used. Frames are numbered from 1.
type BadInput = bad_frame(number: Int, pgm.Problem) | too_few_frames | sun_outside(Cell)

fn BadInput.message(self) -> Text {
  match self {
    :bad_frame(number, problem) => "frame {number}: {problem.message}"
    :too_few_frames => "it takes at least two frames to see any drift"
    :sun_outside(sun) => "the sun at {sun.x},{sun.y} is outside the picture"
  }
}

fn next_frame(edit stream: pgm.Stream) -> Frame? {
  frame = stream.next_frame() catch pgm.Problem(problem) {
    fail BadInput.bad_frame(stream.count + 1, problem)
  }

  if frame is none and stream.count < 2 { fail BadInput.too_few_frames }
  frame
}

fn setup_for(frame: Frame, options: Forecast) -> Setup {
  sun = if options.sun is some(given) {
    Cell { x: given.x, y: given.y }
  } else {
    Cell { x: frame.width / 2, y: frame.height / 2 }
  }

  if sun.x >= frame.width or sun.y >= frame.height { fail BadInput.sun_outside(sun) }
  Setup { sun, threshold: options.threshold, interval: options.interval, horizon: options.horizon }
}

// Large frames get fewer cores, so that about this many cells are being worked on at once.
const cells_at_once = 1 << 22

// `number` is that of the later frame.
data Job { before: Frame, after: Frame, number: Int }

type Jobs { stream: pgm.Stream, latest: Frame }

// A job has frames of its own, since memory that another core frees is slow to be used again.
fn Jobs.next(edit self) -> Job? {
  after = try next_frame(edit @stream)
  before = copy @latest
  @latest.cells.copy_from(after.cells)
  Job { before, after, number: @stream.count }
}

// Each core reads a frame and works on the pair that it ends. A line is printed as soon as it and
// those before it are ready, even while another core waits for a camera's next frame.
fn print_forecasts(options: Forecast) {
  refinement = Refinement { smoothing: options.smoothing, rounds: options.rounds }
  var stream = pgm.Stream(io.reader_or_stdin(options.file?.path()))
  first = next_frame(edit stream) else return
  setup = setup_for(first, options)
  lanes = options.lanes else trial.fastest_lanes()
  cores.at_most(cells_at_once.ceil_div(first.cells.size))
  _ = cores.fold_stream(
    Jobs { stream, latest: first },
    Jobs.next,
    :in_order,
    (),
    job => {
      reading = drift.between(job.before, job.after, refinement, lanes)
      "frame {job.number}: {bulletin.line(job.after, reading, setup)}\n"
    },
    (edit _, take line) => io.write_stdout(line),
  )
}

// A float prints as the shortest text that reads back the same, so equal text means equal floats.
fn print_velocities(options: Velocities) {
  refinement = Refinement { smoothing: options.smoothing, rounds: options.rounds }
  var stream = pgm.Stream(io.reader_or_stdin(options.file?.path()))
  var before = next_frame(edit stream) else return
  lanes = options.lanes else trial.fastest_lanes()
  while next_frame(edit stream) is some(after) {
    pair = Pair { before: blur.blurred(before), after: blur.blurred(after) }
    field = if options.plain {
      plain_flow.velocities(pair, refinement)
    } else {
      flow.velocities(pair, refinement, lanes)
    }

    io.write_stdout("frame {stream.count}\n")
    for row in field.cells.chunks(field.width) {
      io.write_stdout(row.map(velocity => "{velocity.x},{velocity.y}").join(" ") + "\n")
    }

    before = after
  }
}

fn make_sky(options: MakeSky) {
  wind = Wind { x: options.wind.x, y: options.wind.y }
  sky = Sky { seed: options.seed, wind, grain: options.grain }
  for index in 0..options.frames {
    io.write_stdout(pgm.encode(sky.frame(options.width, options.height, index)))
  }
}

fn run(command: Command) {
  match command {
    :forecast(options) => print_forecasts(options)
    :velocities(options) => print_velocities(options)
    :make_sky(options) => make_sky(options)
  }
}

fn main() -> u8 {
  command = cli.read<Command>("cloudwarn") catch e { return cli.report(e) }
  run(command) catch e {
    return match e {
      BadInput(bad) => report(1, bad.message())
      // Nobody is reading, as after `| head`.
      io.Error(failure) if failure.reason is :closed => 141
      io.Error(failure) => report(2, failure.unquoted())
    }
  }

  0
}

fn report(exit_code: u8, message: Str) -> u8 {
  io.report(exit_code, "cloudwarn: {system.unquoted_line(message)}")
}
