// Words the forecast for one frame as a line of text.
import ./drift { Drift, Reading, Speed, parts_per_cell }
import ./forecast { Forecast, Seconds, Setup }
import ./grid { Frame }

pub fn line(frame: Frame, reading: Reading, setup: Setup) -> Text {
  require setup.sun.x < frame.width, setup.sun.y < frame.height

  match reading {
    :steady(wind) => with_drift(forecast.predict(frame, wind, setup), wind, setup)
    :no_edges => without_drift(frame, setup, "no cloud edges to follow")
    :too_fast => without_drift(frame, setup, "clouds too fast to follow")
    :scattered => without_drift(frame, setup, "clouds not moving together")
  }
}

fn with_drift(outlook: Forecast, wind: Drift, setup: Setup) -> Text {
  var text = "{state(outlook.is_shaded)} now"
  for change in outlook.changes {
    text.add(", {state(change.is_shaded)} in {span(change.after)}")
  }

  text.add("; looks {span(outlook.reach)} ahead")
  if outlook.reach < setup.horizon { text.add(" (edge of picture)") }
  text
    + if wind == Drift { x: 0, y: 0 } {
      "; no drift"
    } else {
      "; drift {speed(wind.x)},{speed(wind.y)}"
    }
}

// If the drift isn't known, any sky might be next, including what's outside the picture.
fn without_drift(frame: Frame, setup: Setup, reason: Str) -> Text {
  "{state(forecast.is_shaded(frame, setup))} now; looks 0s ahead ({reason})"
}

fn state(is_shaded: Bool) -> Str {
  if is_shaded { "shaded" } else { "clear" }
}

fn span(seconds: Seconds) -> Text {
  if seconds < 60 { "{seconds}s" } else { "{seconds / 60}m{(seconds % 60).zero_pad(2)}s" }
}

fn speed(parts: Speed) -> Text { (F64(parts) / F64(parts_per_cell)).to_fixed(3) }
