// Rewrites a routine's source with the suggested widths.

import ./formats { Format, Sign, Width }
import ./observed { Range }
import ./profiles { Profile }
import ./routines { Routine }

pub table Obstacle | message: LogLine {
  never_ran        | "it never ran"
  too_wide         | "it needs more than 64 bits"
}

pub data Unsized { line: Int, obstacle: Obstacle }

// Changes only the formats, so comments and spacing stay as they are.
pub fn rewrite(source: Str, routine: Routine, profile: Profile) -> Text fails Unsized {
  body = source.trim_prefix("\u{feff}")  // A byte-order mark is no part of the first line.
  var lines: List<Text> = body.split('\n').map(line => "{line}")
  for site, instruction in routine.instructions {
    line = instruction.line
    needed = profile.tallies[site].needed()
    if needed.is_empty() { fail Unsized { line, obstacle: :never_ran } }
    format = choose_format(needed, instruction.format.sign)
      else fail Unsized { line, obstacle: :too_wide }

    (start, end) = instruction.format_columns
    edit text = lines[line - 1]
    text = "{text[..start]}{format}{text[end..]}"
  }

  source.trim_suffix(body) + lines.join("\n")
}

// Keeps the sign that the author chose, unless only the other one will do.
fn choose_format(needed: Range, preferred: Sign) -> Format? {
  require not needed.is_empty()

  // The machine wraps none of the values that were seen.
  claim if result is some(format) {
    every number: i128 {
      if needed.has(number) { format.wrap(number) == number }
    }
  }

  narrowest(needed, preferred) else narrowest(needed, :signed) else narrowest(needed, :unsigned)
}

fn narrowest(needed: Range, sign: Sign) -> Format? {
  require not needed.is_empty()

  Format { sign, width: try Width.of(try needed.width(sign)) }
}
