import cli
import cores
import io
import system
import ./blur
import ./bulletin
import ./drift
import ./flow { Lanes }
import ./forecast { Period, Setup }
import ./glare_rim
import ./grid { Frame }
import ./inputs { BadInput }
import ./load
import ./made_up { Sky, Wind }
import ./masking { Mask }
import ./motion { Pair, Refinement }
import ./options { Command, ForecastOptions, MakeSkyOptions, VelocitiesOptions }
import ./pgm
import ./plain_flow
import ./sun_glare
import ./trial

part proofs/endings, proofs/hidden_cells

// Large frames get fewer cores, so that about this many cells are being worked on at once.
const cells_at_once = 1 << 22

// `number` is that of the later frame.
data Job { before: Frame, after: Frame, number: Int }

type Jobs { stream: pgm.Stream, latest: Frame }

// A job has frames of its own, since memory that another core frees is slow to be used again.
fn Jobs.next(edit self) -> Job? {
  // Each frame that's read is paired with the one just before it, and none is skipped.
  claim inputs.next_frame.calls.size == 1
  claim if succeeds {
    any inputs.next_frame(_) returned frame { frame == result?.after }
  }

  claim if succeeds and result is some(job) {
    job.before == old @latest
      and @latest.cells == job.after.cells
      and job.number == old @stream.count + 1
  }

  after = try inputs.next_frame(edit @stream)
  before = copy @latest
  @latest.cells.copy_from(after.cells)
  Job { before, after, number: @stream.count }
}

fn Job.line(self, refinement: Refinement, setup: Setup, lanes: Lanes, need: Period?) -> Text {
  require @before.width == @after.width, @before.height == @after.height
  require setup.mask.fits(@after.width, @after.height)
  spec time = setup.time_of(@number)
  spec with_glare =
    sun_glare.added_to(setup.mask, setup.glare_at(time), @before.width, @before.height)
  spec reading = drift.plain_reading(@before, @after, refinement, setup.mask, with_glare)
  spec head = bulletin.heading(@number, setup)

  // It carries the later frame forward, by the drift that the plain version would find. Outside the
  // path it promises nothing.
  claim if setup.sun.place_at(time) is none {
    result
      == head
        + "sun unknown; looks 0s ahead (outside sun path)"
        + bulletin.wait_wording(need)
        + "\n"
  } else {
    result == head + bulletin.line(@after, reading, setup, time, need) + "\n"
  }

  // A repeated frame shows no drift, and promises nothing ahead.
  claim if setup.mask.sees_alike(@before, @after) and setup.sun.place_at(time) is not none {
    result
      == head + bulletin.repeated_wording(@after, setup, time) + bulletin.wait_wording(need) + "\n"
  }

  (heading, now) = (bulletin.heading(@number, setup), setup.time_of(@number))
  if setup.sun.place_at(now) is none { return "{heading}{bulletin.sun_unknown(need)}\n" }
  found = drift.between(@before, @after, refinement, lanes, setup.mask, setup.glare_at(now))
  "{heading}{bulletin.line(@after, found, setup, now, need)}\n"
}

// Each core reads a frame and works on the pair that it ends. A line is printed as soon as it and
// those before it are ready, even while another core waits for a camera's next frame.
fn print_forecasts(options: ForecastOptions) {
  // Lines are only made for pairs that were read whole, and under the options as they were given.
  claim before Job.line(job, _, _, _, _) {
    any Jobs.next(_) returned next { next == job }
  }

  claim before Job.line(_, refinement, setup, lanes, need) {
    refinement.smoothing == options.smoothing
      and refinement.rounds == options.rounds
      and need == options.need
      and (options.lanes is none or options.lanes == lanes)
      and any inputs.next_frame(_) returned some(first) {
        any inputs.read_sun(_) returned given { inputs.is_as_asked(setup, first, given, options) }
      }
  }

  claim before inputs.read_sun(asked) { identical(asked, options) }

  // The mask is the one that was read, and it never hides a fixed sun.
  claim before Job.line(_, _, setup, _, _) {
    not inputs.hides_fixed_sun(setup) and any inputs.read_mask_picture(_) returned picture {
      inputs.is_mask_of(setup.mask, picture)
    }
  }

  refinement = Refinement { smoothing: options.smoothing, rounds: options.rounds }
  mask_picture = inputs.read_mask_picture(options.mask)
  given_sun = inputs.read_sun(options)
  var stream = pgm.Stream(io.reader_or_stdin(options.file?.path()))
  first = inputs.next_frame(edit stream) else return
  setup = inputs.setup_for(first, inputs.mask_for(first, mask_picture), given_sun, options)
  lanes = options.lanes else trial.fastest_lanes()
  cores.at_most(cells_at_once.ceil_div(first.cells.size))
  _ = cores.fold_stream(
    Jobs { stream, latest: first },
    Jobs.next,
    :in_order,
    (),
    job => job.line(refinement, setup, lanes, options.need),
    (edit _, take line) => io.write_stdout(line),
  )
}

// A float prints as the shortest text that reads back the same, so equal text means equal floats.
fn print_velocities(options: VelocitiesOptions) {
  // The scripts that compare the versions rely on getting the one that they ask for.
  claim before plain_flow.velocities(_, _) { options.plain }
  claim before flow.velocities(_, _, lanes) {
    not options.plain and (options.lanes is none or options.lanes == lanes)
  }

  refinement = Refinement { smoothing: options.smoothing, rounds: options.rounds }
  mask_picture = inputs.read_mask_picture(options.mask)
  var stream = pgm.Stream(io.reader_or_stdin(options.file?.path()))
  var before = inputs.next_frame(edit stream) else return
  mask = inputs.mask_for(before, mask_picture)
  lanes = options.lanes else trial.fastest_lanes()
  while inputs.next_frame(edit stream) is some(after) {
    pair = Pair { before: blur.blurred(before), after: blur.blurred(after), mask }
    field = if options.plain {
      plain_flow.velocities(pair, refinement)
    } else {
      flow.velocities(pair, refinement, lanes)
    }

    io.write_stdout("frame {stream.count}\n")
    for row in field.cells.chunks(field.width) {
      io.write_stdout(row.map(velocity => "{velocity.x},{velocity.y}").join(" ") + "\n")
    }

    before = after
  }
}

fn make_sky(options: MakeSkyOptions) {
  wind = Wind { x: options.wind.x, y: options.wind.y }
  sky = Sky { seed: options.seed, wind, grain: options.grain }
  for index in 0..options.frames {
    io.write_stdout(pgm.encode(sky.frame(options.width, options.height, index)))
  }
}

fn run(command: Command) {
  match command {
    :forecast(options) => print_forecasts(options)
    :velocities(options) => print_velocities(options)
    :make_sky(options) => make_sky(options)
  }
}

fn main() -> u8 {
  command = cli.read<Command>("cloudwarn") catch e { return cli.report(e) }
  run(command) catch e {
    return match e {
      BadInput(bad) => report(1, bad.message())
      // Nobody is reading, as after `| head`.
      io.Error(failure) if failure.reason is :closed => 141
      io.Error(failure) => report(2, failure.unquoted())
    }
  }

  0
}

fn report(exit_code: u8, message: Str) -> u8 {
  io.report(exit_code, "cloudwarn: {system.unquoted_line(message)}")
}
