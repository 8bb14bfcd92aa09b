// A helper for tests that run a routine.

import ./assembler
import ./machine { Machine, Tracing }
import ./profiles { Output, Profile, Verdict }
import ./routines { Routine }

pub data Run { routine: Routine, machine: Machine, outputs: List<Output> }

pub fn run(source: Str, samples: [i128], tracing: Tracing = :every_line) -> Run {
  routine = assembler.assemble(source)
  var machine = Machine.new(routine, tracing), outputs = List<Output>()
  machine.feed(routine, samples, output => outputs.push(output))
  Run { routine, machine, outputs }
}

pub fn Run.profile(self) -> read Profile {
  @machine.traced_profile() else panic("the run was traced")
}

pub fn Run.actual(self) -> List<i128> { @outputs.map(output => output.actual) }

pub fn Run.exact(self) -> List<i128> { @outputs.map(output => output.exact) }

// The line and verdict of each instruction that overflowed.
pub fn Run.verdicts(self) -> List<(Int, Verdict)> {
  var verdicts = List<(Int, Verdict)>()
  for site, instruction in @routine.instructions {
    if @profile().verdict(site) is some(verdict) { verdicts.push((instruction.line, verdict)) }
  }

  verdicts
}

pub fn Run.blames(self, site: Size) -> Bool {
  @profile().verdict(site) is some(:damage | :contributes)
}
