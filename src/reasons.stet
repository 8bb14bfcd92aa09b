// Says which lines of a narrowed routine may wrap, and what sets their widths.

import graph { Graph }
import ./causes { Site }
import ./narrow { Plan }
import ./routines { Routine }

pub fn render(routine: Routine, plan: Plan) -> Text {
  setters = find_setters(routine, plan)
  var text = ""
  for site, instruction in routine.instructions {
    reason = match setters[site] {
      some(setter) if setter == site => if instruction.is_pinned { "pinned" } else { "full" }
      some(setter) => "may wrap, set by line {routine.instructions[setter].line}"
      none => "unused"
    }

    text.add(
      "line {instruction.line}: {instruction.format} -> {plan.choices[site].format}, {reason}\n"
    )
  }

  before = routine.instructions.sum(instruction => Int(instruction.format.width))
  after = plan.choices.sum(choice => Int(choice.format.width))
  "{text}total: {before} -> {after} bits\n"
}

// For each node, the first full line that it reaches through readers of its own width. A full line
// reaches only itself, and a pinned line counts as a full one.
fn find_setters(routine: Routine, plan: Plan) -> List<Site?> {
  is_full = List.filled_by(plan.widths.size, node => {
    plan.choices.get(node)?.is_full == true or routine.instructions.get(node)?.is_pinned == true
  })

  full_sites = List.filled_by(is_full.size, node => node).filter(node => is_full[node])
  readers = Graph.of(plan.sources, (edges, sources) => edges.add_all(sources)).reversed()
  followed = readers.filter_edges(
    (node, reader) => not is_full[node] and plan.widths[node] == plan.widths[reader.target]
  )

  // allow(slow-guard): it's one look at each full line, once in a run.
  followed.first_goal(full_sites).map(goal => goal.map(at => full_sites[at]))
}
