// Words the forecast for one frame as a line of text.
import ./clock
import ./drift { Drift, Reading, Speed }
import ./forecast { Forecast, Period, Seconds, Setup, State }
import ./glare_rim
import ./grid { Frame, parts_per_cell }
import ./load { Advice }

pub fn heading(number: Int, setup: Setup) -> Text {
  claim if setup.sun is :moving(_, start) {
    result == "frame {number} at " + clock.format(start + (number - 1) * setup.interval) + ": "
  } else {
    result == "frame {number}: "
  }

  match setup.sun {
    :fixed(_) => "frame {number}: "
    :moving(_, start) => "frame {number} at {clock.format(start + setup.time_of(number))}: "
  }
}

pub fn sun_unknown(need: Period?) -> Text {
  "sun unknown; looks 0s ahead (outside sun path)" + wait_ending(need)
}

pub fn line(
  frame: Frame,
  reading: Reading,
  setup: Setup,
  now: Size = 0,
  need: Period? = none,
) -> Text {
  require setup.sun.is_in(frame, now)

  // It gives the whole forecast and how far ahead that looks, and then when to start any load. With
  // no drift to go by, it only says how things are now, and a load has to wait.
  claim if reading is :steady(wind) {
    outlook = forecast.predict(frame, wind, setup, now)
    result == wording(outlook, wind) + load_wording(outlook, frame, wind, setup, now, need)
  } else if reading is :repeated {
    result == repeated_wording(frame, setup, now) + wait_wording(need)
  } else {
    result
      == now_in(frame, setup, now)
        + " now; looks 0s ahead ("
        + reason_for(reading)
        + ")"
        + wait_wording(need)
  }

  // A cloud on the glare's rim may go on behind the sun's disc, so it never starts a load now.
  claim if need is not none and glare_rim.is_cloudy(frame, setup, now) {
    not result.ends_with("start now")
  }

  // No start of any kind is given without a drift of at least 0.2 cells a frame.
  claim if need is not none
      and not (reading is :steady(wind) and wind.x * wind.x + wind.y * wind.y >= 200 * 200) {
    result.ends_with("; wait")
  }

  match reading {
    :steady(wind) => with_drift(frame, wind, setup, now, need)
    :repeated => without_drift(frame, setup, now, need, "(frame repeated); no drift")
    :no_edges => without_drift(frame, setup, now, need, "(no cloud edges to follow)")
    :too_fast => without_drift(frame, setup, now, need, "(clouds too fast to follow)")
    :scattered => without_drift(frame, setup, now, need, "(clouds not moving together)")
  }
}

fn with_drift(frame: Frame, wind: Drift, setup: Setup, now: Size, need: Period?) -> Text {
  require setup.sun.is_in(frame, now)
  claim if need is not none and glare_rim.is_cloudy(frame, setup, now) {
    not result.ends_with("start now")
  }

  outlook = forecast.predict(frame, wind, setup, now)
  seconds = need else return report(outlook, wind)
  advice = if load.is_too_slow(wind) {
    Advice.wait
  } else {
    load.advice(outlook, seconds, glare_rim.has_cloud(frame, setup, now))
  }

  proof only_now_reads_as_now(wording(outlook, wind), advice)
  report(outlook, wind) + ending(advice)
}

// If the drift isn't known, any sky might be next, including what's outside the picture.
fn without_drift(frame: Frame, setup: Setup, now: Size, need: Period?, why: Str) -> Text {
  require setup.sun.is_in(frame, now)

  "{forecast.state_now(frame, setup, now).name} now; looks 0s ahead {why}" + wait_ending(need)
}

fn report(outlook: Forecast, wind: Drift) -> Text {
  claim result == wording(outlook, wind)

  var text = "{outlook.state.name} now"
  for at, change in outlook.changes {
    invariant text == state_word(outlook.state) + " now" + changes_wording(outlook.changes[..at])

    text.add(", {change.state.name} in {span(change.after)}")
  }

  text.add("; looks {span(outlook.reach)} ahead")
  match outlook.limit {
    :horizon => {}
    :edge_of_picture => text.add(" (edge of picture)")
    :hidden_sky => text.add(" (hidden sky)")
    :end_of_path => text.add(" (end of sun path)")
  }

  text
    + if wind == Drift { x: 0, y: 0 } {
      "; no drift"
    } else {
      "; drift {speed(wind.x)},{speed(wind.y)}"
    }
}

fn ending(advice: Advice) -> Text {
  claim result == advice_wording(advice)

  match advice {
    :start(0) => "; start now"
    :start(after) => "; start in {span(after)}"
    :wait => "; wait"
  }
}

// For a line that promises nothing ahead. It has no ending unless a load was asked about.
fn wait_ending(need: Period?) -> Text {
  if need is none { "" } else { ending(:wait) }
}

fn span(seconds: Seconds) -> Text {
  claim result == time_wording(seconds)

  if seconds < 60 { "{seconds}s" } else { "{seconds / 60}m{(seconds % 60).zero_pad(2)}s" }
}

fn speed(parts: Speed) -> Text {
  claim result == speed_wording(parts)

  (whole, fraction) = (parts.abs() / parts_per_cell, parts.abs() % parts_per_cell)
  "{if parts < 0 { "-" } else { "" }}{whole}.{fraction.zero_pad(3)}"
}

// The rest is what the claims hold a line to.

spec fn wording(outlook: Forecast, wind: Drift) -> [u8] {
  why = match outlook.limit {
    :horizon => ""
    :edge_of_picture => " (edge of picture)"
    :hidden_sky => " (hidden sky)"
    :end_of_path => " (end of sun path)"
  }

  state_word(outlook.state)
    + " now"
    + changes_wording(outlook.changes)
    + "; looks "
    + time_wording(outlook.reach)
    + " ahead"
    + why
    + drift_wording(wind)
}

spec fn load_wording(
  outlook: Forecast,
  frame: Frame,
  wind: Drift,
  setup: Setup,
  now: Size,
  need: Period?,
) -> [u8] {
  seconds = need else return ""
  advice_wording(
    if wind.x * wind.x + wind.y * wind.y < 200 * 200 {
      :wait
    } else {
      load.advice(outlook, seconds, glare_rim.is_cloudy(frame, setup, now))
    }
  )
}

pub spec fn advice_wording(advice: Advice) -> [u8] {
  match advice {
    :start(0) => "; start now"
    :start(after) => "; start in " + time_wording(after)
    :wait => "; wait"
  }
}

pub spec fn wait_wording(need: Period?) -> [u8] {
  if need is none { "" } else { "; wait" }
}

// The sky may be still, or the camera frozen while clouds come on. So nothing is promised.
pub spec fn repeated_wording(frame: Frame, setup: Setup, now: Size) -> [u8] {
  now_in(frame, setup, now) + " now; looks 0s ahead (frame repeated); no drift"
}

spec fn now_in(frame: Frame, setup: Setup, now: Size) -> [u8] {
  if forecast.state_at(frame, setup, now) is some(state) { state_word(state) } else { "" }
}

spec fn state_word(state: State) -> [u8] {
  match state {
    :clear => "clear"
    :shaded => "shaded"
    :blocked => "blocked"
  }
}

spec fn changes_wording(changes: [forecast.Change]) -> [u8] {
  changes.flat_map(change => ", " + state_word(change.state) + " in " + time_wording(change.after))
}

spec fn time_wording(seconds: Int) -> [u8] {
  opaque

  if seconds < 60 { "{seconds}s" } else { "{seconds / 60}m" + zero_padded(seconds % 60, 2) + "s" }
}

spec fn drift_wording(wind: Drift) -> [u8] {
  if wind.x == 0 and wind.y == 0 {
    "; no drift"
  } else {
    "; drift " + speed_wording(wind.x) + "," + speed_wording(wind.y)
  }
}

spec fn speed_wording(thousandths: Int) -> [u8] {
  opaque

  digits = "{thousandths.abs() / 1000}." + zero_padded(thousandths.abs() % 1000, 3)
  if thousandths < 0 { "-" + digits } else { digits }
}

spec fn reason_for(reading: Reading) -> [u8] {
  match reading {
    :no_edges => "no cloud edges to follow"
    :too_fast => "clouds too fast to follow"
    :scattered => "clouds not moving together"
    :steady(_) | :repeated => ""
  }
}

// Whatever comes before it, no other ending could be read as `start now`.
proof fn only_now_reads_as_now(before: [u8], advice: Advice) {
  claim (before + advice_wording(advice)).ends_with("start now") == (advice == :start(0))
}
