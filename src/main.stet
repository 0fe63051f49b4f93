// The command: it reads the command line, runs the subcommand and reports any failure.
import cli
import cores
import io
import system
import ./blur
import ./flow
import ./inputs { BadInput }
import ./jobs { Job, Jobs }
import ./made_up { Sky, Wind }
import ./motion { Pair, Refinement }
import ./options { Command, ForecastOptions, MakeSkyOptions, VelocitiesOptions }
import ./pgm
import ./plain_flow
import ./trial

// Large frames get fewer cores, so that about this many cells are being worked on at once.
const cells_at_once = 1 << 22

// Each core reads a frame and works on the pair that it ends. A line is printed as soon as it and
// those before it are ready, even while another core waits for a camera's next frame.
fn print_forecasts(options: ForecastOptions) {
  // Lines are only made for pairs that were read whole, and under the options as they were given.
  claim before Job.line(job, _, _, _, _) {
    any Jobs.next(_) returned next { next == job }
  }

  claim before Job.line(_, refinement, setup, lanes, need) {
    refinement.smoothing == options.smoothing
      and refinement.rounds == options.rounds
      and need == options.need
      and (options.lanes is none or options.lanes == lanes)
      and any inputs.next_frame(_) returned some(first) {
        any inputs.read_sun(_) returned given { inputs.is_as_asked(setup, first, given, options) }
      }
  }

  claim before inputs.read_sun(asked) { identical(asked, options) }

  // The mask is the one that was read, and it never hides a fixed sun.
  claim before Job.line(_, _, setup, _, _) {
    not inputs.hides_fixed_sun(setup) and any inputs.read_mask_picture(_) returned picture {
      inputs.is_mask_of(setup.mask, picture)
    }
  }

  refinement = Refinement { smoothing: options.smoothing, rounds: options.rounds }
  mask_picture = inputs.read_mask_picture(options.mask)
  given_sun = inputs.read_sun(options)
  var stream = pgm.Stream(io.reader_or_stdin(options.file?.path()))
  first = inputs.next_frame(edit stream) else return
  setup = inputs.setup_for(first, inputs.mask_for(first, mask_picture), given_sun, options)
  lanes = options.lanes else trial.fastest_lanes()
  cores.at_most(cells_at_once.ceil_div(first.cells.size))
  _ = cores.fold_stream(
    Jobs { stream, latest: first },
    Jobs.next,
    :in_order,
    (),
    job => job.line(refinement, setup, lanes, options.need),
    (edit _, take line) => io.write_stdout(line),
  )
}

// A float prints as the shortest text that reads back the same, so equal text means equal floats.
fn print_velocities(options: VelocitiesOptions) {
  // The scripts that compare the versions rely on getting the one that they ask for.
  claim before plain_flow.velocities(_, _) { options.plain }
  claim before flow.velocities(_, _, lanes) {
    not options.plain and (options.lanes is none or options.lanes == lanes)
  }

  refinement = Refinement { smoothing: options.smoothing, rounds: options.rounds }
  mask_picture = inputs.read_mask_picture(options.mask)
  var stream = pgm.Stream(io.reader_or_stdin(options.file?.path()))
  var before = inputs.next_frame(edit stream) else return
  mask = inputs.mask_for(before, mask_picture)
  lanes = options.lanes else trial.fastest_lanes()
  while inputs.next_frame(edit stream) is some(after) {
    pair = Pair { before: blur.blurred(before), after: blur.blurred(after), mask }
    field = if options.plain {
      plain_flow.velocities(pair, refinement)
    } else {
      flow.velocities(pair, refinement, lanes)
    }

    io.write_stdout("frame {stream.count}\n")
    for row in field.cells.chunks(field.width) {
      io.write_stdout(row.map(velocity => "{velocity.x},{velocity.y}").join(" ") + "\n")
    }

    before = after
  }
}

fn make_sky(options: MakeSkyOptions) {
  wind = Wind { x: options.wind.x, y: options.wind.y }
  sky = Sky { seed: options.seed, wind, grain: options.grain }
  for index in 0..options.frames {
    io.write_stdout(pgm.encode(sky.frame(options.width, options.height, index)))
  }
}

fn run(command: Command) {
  match command {
    :forecast(options) => print_forecasts(options)
    :velocities(options) => print_velocities(options)
    :make_sky(options) => make_sky(options)
  }
}

fn main() -> u8 {
  command = cli.read<Command>("cloudwarn") catch e { return cli.report(e) }
  run(command) catch e {
    return match e {
      BadInput(bad) => report(1, bad.message())
      // Nobody is reading, as after `| head`.
      io.Error(failure) if failure.reason is :closed => 141
      io.Error(failure) => report(2, failure.unquoted())
    }
  }

  0
}

fn report(exit_code: u8, message: Str) -> u8 {
  io.report(exit_code, "cloudwarn: {system.unquoted_line(message)}")
}
