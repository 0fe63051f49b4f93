// Asking when to start a load changes nothing in a line but its ending.
part of jobs

pub proof fn need_only_adds_an_ending(
  job: Job,
  refinement: Refinement,
  setup: Setup,
  lanes: Lanes,
  need: Period,
) {
  require job.before.width == job.after.width, job.before.height == job.after.height
  require setup.mask.fits(job.after.width, job.after.height)
  claim if job.line(refinement, setup, lanes, none) returns usual
      and job.line(refinement, setup, lanes, need) returns advised {
    any advice: load.Advice {
      advised == usual.bytes[..usual.size - 1] + bulletin.advice_wording(advice) + "\n"
    }
  }

  // This is the ending of every line that has no drift to go by.
  prove bulletin.wait_wording(need) == bulletin.advice_wording(:wait)
}
