// A helper for tests that run a routine. It names instructions by their lines, as the report does.

import ./assembler
import ./machine { Machine, Tracing }
import ./profiles { Output, Profile, Verdict }
import ./routines { Routine }

pub data Run { routine: Routine, machine: Machine, outputs: List<Output> }

pub fn run(source: Str, samples: [i128], tracing: Tracing = :every_line) -> Run {
  routine = assembler.assemble(source)
  var machine = Machine.new(routine, tracing), outputs = List<Output>()
  machine.feed(routine, samples, output => outputs.push(output))
  Run { routine, machine, outputs }
}

pub fn Run.profile(self) -> read Profile {
  @machine.traced_profile() else panic("the run was traced")
}

pub fn Run.actual(self) -> List<i128> { @outputs.map(output => output.actual) }

pub fn Run.exact(self) -> List<i128> { @outputs.map(output => output.exact) }

// The line and verdict of each instruction that overflowed.
pub fn Run.verdicts(self) -> List<(Int, Verdict)> {
  var verdicts = List<(Int, Verdict)>()
  for site, instruction in @routine.instructions {
    if @profile().verdict(site) is some(verdict) { verdicts.push((instruction.line, verdict)) }
  }

  verdicts
}

// Whether the instruction on a line fed a wrong output or a trap.
pub fn Run.blames(self, line: Int) -> Bool {
  site = @routine.instructions.find_where(each => each.line == line)
    else panic("the line has an instruction")
  @profile().verdict(site) is some(:damage | :contributes)
}

pub fn Run.blamed_lines(self) -> List<Int> {
  @routine.instructions.map(each => each.line).filter(line => @blames(line))
}

// A group of wrong outputs, and their first overflow.
pub data Traced { count: Int, from_output: Int, line: Int, after_samples: Int }

pub fn Run.traced(self) -> List<Traced> {
  @profile().traces().map(each => Traced {
    count: each.count,
    from_output: each.output_number,
    line: @routine.instructions[each.overflow.site].line,
    after_samples: each.overflow.samples_read,
  })
}
