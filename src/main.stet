import cli
import io
import system
import ./assembler { Mistake, NoInstructions }
import ./machine { Machine, Tracing }
import ./narrow { ReadPastPin }
import ./profiles { Output }
import ./reasons
import ./report
import ./resize
import ./rewrite
import ./routines { Routine }
import ./samples { BadSamples, Decoder, Raw }
import ./sizing { Guard, Unsized }

const exit_wrong_output: u8 = 1
const exit_bad_input: u8 = 2
const exit_incomplete: u8 = 3

// A command that prints no verdicts only follows errors to say what caused a trap. Following
// thousands of lines' errors would take it minutes and gigabytes.
const trap_tracing = Tracing.up_to(32)

// Runs an integer routine on samples, to find the bits it needs and the overflows that matter.
type Command =
  | profile(Job)                      // report ranges, widths and overflows
  | run(Job)                          // print each output, and beside it the exact one
  | resize(Job, Headroom)             // print the routine with the suggested widths
  | narrow(Job, Headroom, Narrowing)  // print the routine as narrow as harmless wraparound allows

data Job {
  routine: cli.File,
  samples: cli.FileOrDash?,  // standard input if it's left out
  raw: Raw?,                 // read binary samples in place of text
}

data Headroom {
  guard: Guard = 0,  // add N bits to the widths that the samples need
}

data Narrowing {
  explain: Bool,  // print the reason for each width, in place of the routine
}

Command is cli.Cli
Job is cli.Cli { routine as "ROUTINE", samples as "SAMPLES", raw as "--raw" }
Headroom is cli.Cli { guard as "--guard N" }
Narrowing is cli.Cli

table Mismatch | message: LogLine {
  no_samples   | "there are no samples"
  no_input     | "samples were given, but the routine has no `in`"
}

fn main() -> u8 {
  command = cli.read<Command>("rangeprof") catch e { return cli.report(e) }
  job = match command {
    :profile(job) | :run(job) | :resize(job, _) | :narrow(job, _, _) => job
  }

  perform(command, io.read_text(job.routine.path())) catch e {
    message: LogLine = match e {
      Mistake(mistake) =>
        "{job.routine}: line {mistake.line}: {system.unquoted_line(mistake.message)}"
      NoInstructions(_) => "{job.routine}: the routine has no instructions"
      BadSamples(problem) => "samples: {problem}"
      Mismatch(mismatch) => mismatch.message
      io.Error(error) => "{error}"
    }

    io.report(exit_bad_input, "rangeprof: {message}")
  }
}

fn perform(command: Command, source: Str) -> u8 {
  // Only the command that prints verdicts pays for following every line's error.
  claim before Machine.new(_, tracing) {
    if command is :profile(_) { tracing is :every_line } else { tracing is :up_to(32) }
  }

  routine = assembler.assemble(source)
  match command {
    :profile(job) => {
      machine = execute(routine, job, :every_line, _ => {})
      io.with_stdout(add => add(report.render(routine, machine)))
      exit_code(machine)
    }
    :run(job) => {
      machine = execute(routine, job, trap_tracing, output => {
        Console.print("{output.actual} {output.exact}")
      })

      flush_prints()
      if report.describe_trap(routine, machine) is some(trap) { io.print_error(trap) }
      exit_code(machine)
    }
    :resize(job, headroom) => {
      machine = execute(routine, job, trap_tracing, _ => {})
      print_sized("resize", routine, machine, () => {
        formats = resize.full_formats(routine, machine.tallies(), headroom.guard)
        rewrite.with_formats(source, routine, formats)
      })
    }
    :narrow(job, headroom, narrowing) => {
      machine = execute(routine, job, trap_tracing, _ => {})
      print_sized("narrow", routine, machine, () => {
        plan = narrow.plan(routine, machine.tallies(), headroom.guard)
        if narrowing.explain {
          reasons.render(routine, plan)
        } else {
          rewrite.with_formats(source, routine, plan.formats())
        }
      })
    }
  }
}

// Prints all of what `render` makes of a run, or else nothing.
fn print_sized(
  verb: LogLine,
  routine: Routine,
  machine: Machine,
  render: fn() -> Text fails Unsized | ReadPastPin,
) -> u8 {
  // Widths from a run that stopped early might not hold the rest of the data.
  if report.describe_trap(routine, machine) is some(trap) {
    io.print_error(trap)
    return exit_incomplete
  }

  text = render() catch refusal {
    return io.report(exit_incomplete, "rangeprof: can't {verb} {refusal}")
  }

  io.with_stdout(add => add(text))
  0
}

fn execute(routine: Routine, job: Job, tracing: Tracing, emit: fn(Output)) -> Machine {
  var machine = Machine.new(routine, tracing)
  if not routine.has_input() {
    if job.samples is not none { fail Mismatch.no_input }
    _ = machine.run_pass(routine, [], emit)
    return machine
  }

  var input = io.reader_or_stdin(job.samples?.path()), decoder = Decoder.new(job.raw)
  if job.raw is none { skip_byte_order_mark(edit input) }
  while input.next() is some(piece) {
    // The samples before a bad one still run, so it doesn't matter where a piece ends.
    var decoded = List<i128>(), problem: BadSamples? = none
    decoder.decode(piece, edit decoded) catch e { problem = e }
    machine.feed(routine, decoded, emit)
    flush_prints()
    if machine.stop() is not none { return machine }
    if problem is some(bad) { fail bad }
  }

  machine.feed(routine, decoder.finish(), emit)
  if machine.samples_read == 0 and machine.stop() is none { fail Mismatch.no_samples }
  machine
}

// Fails if any of them was lost.
fn flush_prints() {
  io.with_stdout(_ => {})
}

// Spreadsheets put one at the start of a CSV file.
fn skip_byte_order_mark(edit input: io.Reader) {
  if input.fill(3) >= 3 and input.buffered() is [0xef, 0xbb, 0xbf, ..] { input.skip(3) }
}

fn exit_code(machine: Machine) -> u8 {
  if machine.stop() is not none { return exit_incomplete }
  if machine.has_wrong_output() { exit_wrong_output } else { 0 }
}
