// Reads the frames, the mask and the sun's path, checks them against each other, and sets up a run.
import cli
import io
import ./forecast { Setup, Sun }
import ./grid { Cell, Frame }
import ./masking { Mask }
import ./options { ForecastOptions }
import ./pgm
import ./sun_path

// The input can't be used. Frames are numbered from 1.
pub type BadInput =
  | bad_frame(number: Int, pgm.Problem)
  | too_few_frames
  | sun_outside(Cell)
  | sun_hidden(Cell)
  | bad_mask(pgm.Problem)
  | mask_not_one_picture
  | mask_of_other_size
  | bad_path(sun_path.Problem)

pub fn BadInput.message(self) -> Text {
  match self {
    :bad_frame(number, problem) => "frame {number}: {problem.message}"
    :too_few_frames => "it takes at least two frames to see any drift"
    :sun_outside(sun) => "the sun at {sun.x},{sun.y} is outside the picture"
    :sun_hidden(sun) => "the sun at {sun.x},{sun.y} is on a hidden cell"
    :bad_mask(problem) => "the mask: {problem.message}"
    :mask_not_one_picture => "the mask must be exactly one picture"
    :mask_of_other_size => "the mask's size differs from the first frame's"
    :bad_path(problem) => "the sun path: {problem.message()}"
  }
}

pub fn next_frame(edit stream: pgm.Stream) -> Frame? {
  // A frame's problem is never passed over, and comes with that frame's number.
  claim if succeeds {
    any pgm.Stream.next_frame(_) returned frame { frame == result }
  }

  claim pgm.Stream.next_frame.calls.size == 1
  claim if fails BadInput(:bad_frame(number, _)) { number == old stream.count + 1 }
  claim if succeeds and result is not none { stream.count == old stream.count + 1 }
  claim if succeeds and result is none { stream.count >= 2 }

  frame = stream.next_frame() catch pgm.Problem(problem) {
    fail BadInput.bad_frame(stream.count + 1, problem)
  }

  if frame is none and stream.count < 2 { fail BadInput.too_few_frames }
  frame
}

// This comes before the frames, so that a bad mask is reported without waiting for a camera.
pub fn read_mask_picture(file: cli.File?) -> Frame? {
  claim if succeeds { (result is none) == (file is none) }

  var stream = pgm.Stream(io.reader((try file).path()))
  picture = stream.next_frame() catch pgm.Problem(problem) { fail BadInput.bad_mask(problem) }
  extra = stream.next_frame() catch pgm.Problem(problem) {
    if problem == :too_many_spaces { fail BadInput.bad_mask(problem) }
    fail BadInput.mask_not_one_picture
  }

  if picture is none or extra is not none { fail BadInput.mask_not_one_picture }
  picture
}

pub fn mask_for(frame: Frame, take picture: Frame?) -> Mask {
  claim if succeeds {
    is_mask_of(result, old picture) and result.fits(frame.width, frame.height)
  }

  given = picture else return masking.open_sky()
  if given.width != frame.width or given.height != frame.height { fail BadInput.mask_of_other_size }
  masking.of_picture(given)
}

pub spec fn is_mask_of(mask: Mask, picture: Frame?) -> Bool {
  given = picture else return mask.hides_nothing()
  every y in 0..given.height {
    every x in 0..given.width { mask.hides(x, y) == (given.at(x, y) == 0) }
  }
}

// This comes before the frames too. It's none if the options don't place the sun.
pub fn read_sun(options: ForecastOptions) -> Sun? {
  claim if succeeds {
    match result {
      some(:fixed(cell)) => options.sun is some(sun) and cell.x == sun.x and cell.y == sun.y
      some(:moving(path, start)) => options.start?.time == start
        and any sun_path.parse(_) returned parsed { parsed == path }
      none => options.sun is none and options.sun_path is none
    }
  }

  if options.sun is some(given) { return Sun.fixed(Cell { x: given.x, y: given.y }) }

  (file, start) = (try options.sun_path, try options.start)
  text = io.read(file.path()).utf8_lossy()
  path = sun_path.parse(text) catch problem { fail BadInput.bad_path(problem) }
  Sun.moving(path, start.time)
}

pub fn setup_for(frame: Frame, mask: Mask, given: Sun?, options: ForecastOptions) -> Setup {
  claim if succeeds { is_as_asked(result, frame, given, options) }
  claim if succeeds { result.mask == mask and not hides_fixed_sun(result) }

  sun = given else Sun.fixed(Cell { x: frame.width / 2, y: frame.height / 2 })
  match sun {
    :fixed(cell) => {
      if cell.x >= frame.width or cell.y >= frame.height { fail BadInput.sun_outside(cell) }
      if mask.hides(cell.x, cell.y) { fail BadInput.sun_hidden(cell) }
    }
    :moving(path, _) => path.check_inside(frame.width, frame.height) catch problem {
      fail BadInput.bad_path(problem)
    }
  }

  Setup {
    sun,
    threshold: options.threshold,
    interval: options.interval,
    horizon: options.horizon,
    mask,
    glare: options.glare,
  }
}

pub spec fn is_as_asked(setup: Setup, frame: Frame, given: Sun?, options: ForecastOptions) -> Bool {
  is_inside = match setup.sun {
    :fixed(cell) => cell.x < frame.width and cell.y < frame.height
    :moving(path, _) => path.is_inside(frame.width, frame.height)
  }

  setup.sun == (given else Sun.fixed(Cell { x: frame.width / 2, y: frame.height / 2 }))
    and is_inside
    and setup.threshold == options.threshold
    and setup.interval == options.interval
    and setup.horizon == options.horizon
    and setup.glare == options.glare
}

pub spec fn hides_fixed_sun(setup: Setup) -> Bool {
  setup.sun is :fixed(cell) and setup.mask.hides(cell.x, cell.y)
}
