// A slow, plain way to find a line's readers: write out every turn of every loop, and remember
// which line last assigned each name. It shares no code with the program.

import random { Rng }
import ./model { Line }

pub type Statement = line(Line) | repeat(Size) | end

const header = "var a = 1\nvar b = 1\nvar c = 1\nvar d = 1\nvar i = 1\narray cells[8]\n"

// Puts the lines in loops, which may nest or follow each other.
pub fn with_random_loops(edit rng: Rng, lines: [Line]) -> List<Statement> {
  var statements = List<Statement>(), depth = 0
  for line in lines {
    while depth < 3 and rng.chance(0.3) {
      statements.push(:repeat(model.pick(edit rng, [1, 2, 2, 3])))
      depth += 1
    }

    statements.push(:line(line))
    while depth > 0 and rng.chance(0.3) {
      statements.push(:end)
      depth -= 1
    }
  }

  statements + List.filled(depth, Statement.end)
}

pub fn source(statements: [Statement]) -> Text {
  var text = "{header}"
  for statement in statements {
    text.add(match statement {
      :line(line) => "{line.source()}\n"
      :repeat(count) => "repeat {count}\n"
      :end => "end\n"
    })
  }

  text
}

// How one line's result is read.
pub data Uses {
  as_number: Set<Int> = Set(),
  as_steering: Set<Int> = Set(),  // as an index, a shift count or a condition
}

pub fn uses(statements: [Statement]) -> List<Uses> {
  var lines = List<Line>(), order = List<Size>(), open = List<(Size, Size)>()
  for statement in statements {
    match statement {
      :line(line) => {
        order.push(lines.size)
        lines.push(line)
      }
      :repeat(count) => open.push((order.size, count))
      :end => {
        (start, count) = open.pop() else panic("every end has a repeat")
        turn = copy order[start..]
        for _ in 1..count { order.extend(turn) }
      }
    }
  }

  passes = if lines.any(line => line.mnemonic == "in") { 3 } else { 1 }
  var found = List.filled(lines.size, Uses {}), assigned_by = Map<Text, Size>()
  for _ in 0..passes {
    for site in order {
      line = lines[site]
      (numbers, steering) = names_read(line)
      for name in numbers {
        if assigned_by.get(name) is some(writer) { found[writer].as_number.add(site) }
      }

      for name in steering {
        if assigned_by.get(name) is some(writer) { found[writer].as_steering.add(site) }
      }

      if line.mnemonic is not ("out" | "store") { assigned_by[line.to] = site }
    }
  }

  for store, writer in lines {
    for load, reader in lines {
      if writer.mnemonic == "store" and reader.mnemonic == "load" {
        found[store].as_number.add(load)
      }
    }
  }

  found
}

fn names_read(line: Line) -> (List<Text>, List<Text>) {
  match line.mnemonic {
    "in" => ([], [])
    "out" | "mov" | "neg" | "abs" => ([line.x], [])
    "load" => ([], [line.y])
    "store" | "shl" | "shr" => ([line.x], [line.y])
    "select" => ([line.x, line.y], [line.z])
    else => ([line.x, line.y], [])
  }
}
