// A helper for tests that run a routine.

import ./assembler
import ./machine { Machine }
import ./profiles { Output, Verdict }
import ./routines { Routine }

pub data Run { routine: Routine, machine: Machine, outputs: List<Output> }

pub fn run(source: Str, samples: [i128], max_traced_lines: Size? = none) -> Run {
  routine = assembler.assemble(source)
  var machine = Machine.new(routine, max_traced_lines), outputs = List<Output>()
  machine.feed(routine, samples, output => outputs.push(output))
  Run { routine, machine, outputs }
}

pub fn Run.actual(self) -> List<i128> { @outputs.map(output => output.actual) }

pub fn Run.exact(self) -> List<i128> { @outputs.map(output => output.exact) }

// The line and verdict of each instruction that overflowed.
pub fn Run.verdicts(self) -> List<(Int, Verdict)> {
  var verdicts = List<(Int, Verdict)>()
  for site, instruction in @routine.instructions {
    if @machine.profile.verdict(site) is some(verdict) {
      verdicts.push((instruction.line, verdict))
    }
  }

  verdicts
}

pub fn Run.blames(self, site: Size) -> Bool {
  @machine.profile.verdict(site) is some(:damage | :contributes)
}
