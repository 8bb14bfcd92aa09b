// Writes new formats into a routine's source.

import ./formats { Format }
import ./routines { Routine }

// Changes only the formats, so comments, spacing and pinned lines stay as they are.
pub fn with_formats(source: Str, routine: Routine, formats: [Format]) -> Text {
  require formats.size == routine.instructions.size

  body = source.trim_prefix("\u{feff}")  // A byte-order mark is no part of the first line.
  var lines: List<Text> = body.split('\n').map(line => "{line}")
  for site, instruction in routine.instructions {
    if instruction.is_pinned { continue }
    (start, end) = instruction.format_columns
    edit text = lines[instruction.line - 1]
    text = "{text[..start]}{formats[site]}{text[end..]}"
  }

  source.trim_suffix(body) + lines.join("\n")
}
