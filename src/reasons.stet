// Says which lines of a narrowed routine may wrap, and what sets their widths.

import graph { Graph }
import ./causes { Site }
import ./narrow { Plan }
import ./readers { Node }
import ./routines { Routine }

pub fn render(routine: Routine, plan: Plan) -> Text {
  setters = find_setters(routine, plan)
  var text = ""
  for site, instruction in routine.instructions {
    reason = match setters[site] {
      some(setter) if setter == site => if instruction.is_pinned { "pinned" } else { "full" }
      some(setter) => "may wrap, set by line {routine.instructions[setter].line}"
      none => "unused"
    }

    text.add(
      "line {instruction.line}: {instruction.format} -> {plan.choices[site].format}, {reason}\n"
    )
  }

  before = routine.instructions.sum(instruction => Int(instruction.format.width))
  after = plan.choices.sum(choice => Int(choice.format.width))
  "{text}total: {before} -> {after} bits\n"
}

// Whether a node's width is its own, and so can set the widths of those that it reads.
fn is_full_or_pinned(routine: Routine, plan: Plan, node: Node) -> Bool {
  instruction = routine.instructions.get(node) else return false
  plan.choices[node].is_full or instruction.is_pinned
}

// For each node, the first full or pinned line that it reaches through readers of its own width.
// Such a line reaches only itself.
fn find_setters(routine: Routine, plan: Plan) -> List<Site?> {
  is_setter = List.filled_by(plan.widths.size, node => is_full_or_pinned(routine, plan, node))
  setters = List.filled_by(is_setter.size, node => node).filter(node => is_setter[node])
  read_by = Graph.of(plan.sources, (edges, sources) => edges.add_all(sources)).reversed()
  followed = read_by.filter_edges(
    (node, reader) => not is_setter[node] and plan.widths[node] == plan.widths[reader.target]
  )

  // allow(slow-guard): it's one look at each setter, once in a run.
  followed.first_goal(setters).map(goal => goal.map(at => setters[at]))
}
