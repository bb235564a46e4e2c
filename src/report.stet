// What the commands print.
import printf
import ./plate { Spot }
import ./records { Records }

// Names come from files and sheets, so they mustn't be able to steer the terminal.
fn printable(lines: [Text]) -> Text {
  lines.map(line => printf.replace_control_chars(line) + "\n").join("")
}

fn describe_sample(run: Records, origin: Spot) -> Text { "{run.sample(origin)} from {origin}" }

pub fn trail(run: Records, spot: Spot) -> Text {
  found = run.bench.trail(spot)
  var lines = List<Text>()
  match found.samples {
    [] => lines.push("{spot} holds no recorded sample")
    [only] => lines.push("{spot} holds {describe_sample(run, only)}")
    else => {
      lines.push("{spot} holds a mixture of {found.samples.size} samples")
      for origin in found.samples { lines.push("  {describe_sample(run, origin)}") }
    }
  }

  for at in found.steps {
    step = run.bench.transfers[at]
    lines.push("{records.transfers_file}, line {run.transfer_lines[at]}: {step.from} -> {step.to}")
  }

  printable(lines)
}
