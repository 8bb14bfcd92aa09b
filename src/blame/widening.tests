// Checks blame as a user would: by widening lines, and running the routine again. The program does
// the blaming, and the model does the run with wider lines. Lines are named by their index.

import ../model { Line }
import ../runs { Run, run }

pub data Experiment { lines: List<Line>, samples: List<i128>, ran: Run }

pub fn Experiment.new(lines: [Line], samples: [i128]) -> Experiment {
  Experiment { lines, samples, ran: run(model.source(lines), samples) }
}

pub fn Experiment.is_blamed(self, index: Size) -> Bool { @ran.blames(model.line_number(index)) }

pub fn Experiment.indexes(self) -> List<Size> { List.filled_by(@lines.size, index => index) }

pub fn Experiment.blamed(self) -> List<Size> { @indexes().filter(index => @is_blamed(index)) }

// The last output, once the widened lines are signed and have these widths.
fn Experiment.output_with(self, widened: [Size], width_of: fn(Size) -> Size) -> i128 {
  var lines = copy @lines
  for index in widened {
    lines[index] = Line { ..lines[index], is_signed: true, width: width_of(index) }
  }

  steps = model.run(lines, @samples, is_wrapping: true)
  steps[steps.size - 1].result
}

// Whether the last output is exact once those lines have 64 bits.
pub fn Experiment.is_mended_by(self, widened: [Size]) -> Bool {
  @output_with(widened, _ => 64) == @ran.exact().last()
}

// The same, with just the widths that the report suggests.
pub fn Experiment.is_mended_by_suggestions(self, widened: [Size]) -> Bool {
  output = @output_with(widened, index => {
    @ran.machine.tallies()[index].suggested_width(:signed) else panic("it ran")
  })

  output == @ran.exact().last()
}

// Whether widening a line changes the last output, once some others have been widened.
pub fn Experiment.is_changed_by(self, index: Size, after: [Size] = []) -> Bool {
  @output_with(after, _ => 64) != @output_with(after + [index], _ => 64)
}

// Widening each of the suspects that's blamed, in turn, has to change the output.
pub fn Experiment.expect_worth_widening(self, suspects: [Size]) {
  blamed = suspects.filter(index => @is_blamed(index))
  for done, index in blamed { expect @is_changed_by(index, after: blamed[..done]) }

  // Nothing that matters was called harmless or masked.
  expect @is_mended_by(blamed)
}
