// A job is the work for one line of `forecast`: a pair of frames, which any core can take.
import ./blur
import ./bulletin
import ./drift
import ./flow { Lanes }
import ./forecast { Period, Setup }
import ./glare_rim
import ./grid { Frame }
import ./inputs
import ./load
import ./masking { Mask }
import ./motion { Pair, Refinement }
import ./pgm
import ./plain_drift
import ./plain_flow
import ./sun_glare

part proofs/endings, proofs/hidden_cells

// `number` is that of the later frame.
pub data Job { before: Frame, after: Frame, number: Int }

pub data Jobs { stream: pgm.Stream, latest: Frame }

// A job has frames of its own, since memory that another core frees is slow to be used again.
pub fn Jobs.next(edit self) -> Job? {
  // Each frame that's read is paired with the one just before it, and none is skipped.
  claim inputs.next_frame.calls.size == 1
  claim if succeeds {
    any inputs.next_frame(_) returned frame { frame == result?.after }
  }

  claim if succeeds and result is some(job) {
    job.before == old @latest
      and @latest.cells == job.after.cells
      and job.number == old @stream.count + 1
  }

  after = try inputs.next_frame(edit @stream)
  before = copy @latest
  @latest.cells.copy_from(after.cells)
  Job { before, after, number: @stream.count }
}

pub fn Job.line(self, refinement: Refinement, setup: Setup, lanes: Lanes, need: Period?) -> Text {
  require @before.width == @after.width, @before.height == @after.height
  require setup.mask.fits(@after.width, @after.height)
  spec time = setup.time_of(@number)
  spec with_glare =
    sun_glare.added_to(setup.mask, setup.glare_at(time), @before.width, @before.height)
  spec reading = plain_drift.plain_reading(@before, @after, refinement, setup.mask, with_glare)
  spec head = bulletin.heading(@number, setup)

  // It carries the later frame forward, by the drift that the plain version would find. Outside the
  // path it promises nothing.
  claim if setup.sun.place_at(time) is none {
    result
      == head
        + "sun unknown; looks 0s ahead (outside sun path)"
        + bulletin.wait_wording(need)
        + "\n"
  } else {
    result == head + bulletin.line(@after, reading, setup, time, need) + "\n"
  }

  // A repeated frame shows no drift, and promises nothing ahead.
  claim if setup.mask.sees_alike(@before, @after) and setup.sun.place_at(time) is not none {
    result
      == head + bulletin.repeated_wording(@after, setup, time) + bulletin.wait_wording(need) + "\n"
  }

  (heading, now) = (bulletin.heading(@number, setup), setup.time_of(@number))
  if setup.sun.place_at(now) is none { return "{heading}{bulletin.sun_unknown(need)}\n" }
  found = drift.between(@before, @after, refinement, lanes, setup.mask, setup.glare_at(now))
  "{heading}{bulletin.line(@after, found, setup, now, need)}\n"
}
