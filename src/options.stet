// The command line. The comments on commands and fields are the text of --help.
import cli
import ./clock { TimeOfDay }
import ./flow { Lanes }
import ./forecast { Period }
import ./grid { Coordinate, Side }
import ./motion { Rounds, Smoothing }
import ./sun_glare { Radius }

// Predicts when clouds will shade solar panels, from successive pictures of the sky.
pub type Command =
  | forecast(ForecastOptions)  // say when the sun will be shaded, after each frame but the first
  | velocities(VelocitiesOptions)  // print each cell's velocity, for each pair of frames
  | make_sky(MakeSkyOptions)  // write made-up frames to standard output

pub Command is cli.Cli

const usual_smoothing = 5
const usual_rounds = 300

pub data ForecastOptions {
  file: cli.File?,  // PGM frames, or else standard input
  mask: cli.File?,  // a PGM picture that's 0 wherever the frames don't show sky
  sun: SunOption?,  // the sun's cell, from 0,0 at the top left, or else the middle
  sun_path: cli.File?,  // the sun's cells through the day, in lines such as 09:30:00 62,118
  start: StartOption?,  // the first frame's time, for --sun-path
  glare: Radius?,  // measure no motion within this many cells of the sun
  threshold: u8 = 128,  // sky that's darker than this is cloud
  interval: Period = 10,  // seconds between frames
  horizon: Period = 600,  // the most seconds to look ahead
  need: Period?,  // say when to start a load that runs for this many seconds
  smoothing: Smoothing = usual_smoothing,  // Horn-Schunck's alpha, in levels
  rounds: Rounds = usual_rounds,  // rounds of refinement for each pair
  lanes: Lanes?,  // cells to refine at once, or else whichever is faster
}
  where (sun_path is none) == (start is none), "--sun-path and --start go together",
    sun is none or sun_path is none, "--sun can't be used with --sun-path"

ForecastOptions is cli.Cli {
  file as "FILE",
  mask as "--mask FILE",
  sun as "--sun X,Y",
  sun_path as "--sun-path FILE",
  start as "--start HH:MM:SS",
  glare as "--glare R",
  lanes as "--lanes"
}

pub data VelocitiesOptions {
  file: cli.File?,  // PGM frames, or else standard input
  mask: cli.File?,  // a PGM picture that's 0 wherever the frames don't show sky
  smoothing: Smoothing = usual_smoothing,  // Horn-Schunck's alpha, in levels
  rounds: Rounds = usual_rounds,  // rounds of refinement for each pair
  lanes: Lanes?,  // cells to refine at once, or else whichever is faster
  plain: Bool,  // work one cell at a time, to compare
}

VelocitiesOptions is cli.Cli { file as "FILE", mask as "--mask FILE", lanes as "--lanes" }

pub data MakeSkyOptions {
  frames: Size = 60,                                  // how many frames
  width: Side = 200,                                  // cells across
  height: Side = 200,                                 // cells down
  wind: WindOption = WindOption { x: 0.8, y: -0.3 },  // cells per frame, right and down
  seed: u32 = 1,                                      // which sky
  grain: u8 = 0,                                      // the most noise in a cell's level
}

MakeSkyOptions is cli.Cli { wind as "--wind X,Y" }

pub data SunOption { x: Coordinate, y: Coordinate }

pub SunOption is Shown {
  fn text(self) -> Text { "{@x},{@y}" }
}

pub SunOption is FromText {
  misfit = "must be a column and a row, such as 100,80"

  fn read(text: Str) -> SunOption? {
    (left, right) = text.cut(',')
    (x, y) = (try left.to_int(), try (try right).to_int())
    SunOption { x: try Coordinate.of(x), y: try Coordinate.of(y) }
  }
}

pub data StartOption { time: TimeOfDay }

pub StartOption is Shown {
  fn text(self) -> Text { clock.format(@time) }
}

pub StartOption is FromText {
  misfit = "must be a time from 00:00:00 to 23:59:59"

  fn read(text: Str) -> StartOption? { StartOption { time: try clock.parse(text) } }
}

pub data WindOption { x: F64, y: F64 }

pub WindOption is Shown {
  fn text(self) -> Text { "{@x},{@y}" }
}

pub WindOption is FromText {
  misfit = "must be two numbers from -4096 to 4096, such as 0.8,-0.3"

  fn read(text: Str) -> WindOption? {
    (left, right) = text.cut(',')
    (x, y) = (try left.to_float(), try (try right).to_float())
    if max(x.abs(), y.abs()) <= F64(grid.max_side) { WindOption { x, y } } else { none }
  }
}
