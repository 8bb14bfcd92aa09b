// Puts a run's profile into words.

import unicode
import ./causes { Overflow, Site }
import ./formats { Sign, Width }
import ./machine { Machine }
import ./profiles { Profile, Tally, Trace, Verdict }
import ./routines { Routine }

pub fn render(routine: Routine, machine: Machine) -> Text {
  profile = machine.traced_profile() else panic("a report is only made of a run that was traced")
  var paragraphs: List<Text> = [
    summary(routine, machine, profile),
    instruction_table(routine, profile),
  ]
  for each in profile.traces() { paragraphs.push(describe_trace(routine, each)) }
  paragraphs.push(key(profile))
  paragraphs.join("\n")
}

fn summary(routine: Routine, machine: Machine, profile: Profile) -> Text {
  samples = machine.samples_read.with_noun("sample")
  outputs = profile.outputs.with_noun("output")
  counts = "{samples}, {outputs}, {profile.wrong_outputs} wrong.\n"
  if describe_trap(routine, machine) is some(trap) { return "{counts}{trap}\n" }
  if machine.is_mid_pass {
    "{counts}The samples ran out partway through the routine, at {place(routine, machine.site)}.\n"
  } else {
    counts
  }
}

pub fn describe_trap(routine: Routine, machine: Machine) -> Text? {
  stop = try machine.stop()
  samples = machine.samples_read.with_noun("sample")
  stopped = "Stopped at {place(routine, machine.site)} after {samples}: {stop.trap.message}."
  match stop.culprit {
    :routine => stopped
    :overflow(first) => "{stopped}\n  {describe_overflow(routine, first)}"
    :untraced_overflow => "{stopped}\n  An overflow caused it, which `profile` can trace."
  }
}

fn instruction_table(routine: Routine, profile: Profile) -> Text {
  var rows: List<List<Text>> = [
    [
      "line", "instruction", "results", "operands", "bits", "signed", "unsigned", "overflows",
      "verdict",
    ],
  ]
  for site, instruction in routine.instructions {
    tally = profile.tallies[site]
    rows.push([
      "{instruction.line}",
      instruction.text,
      if tally.results.is_empty() { "none" } else { "{tally.results}" },
      "{tally.operands}",
      bit_pattern(tally, instruction.format.width),
      suggestion(tally, :signed),
      suggestion(tally, :unsigned),
      "{tally.overflows}",
      profile.verdict(site)?.name else "",
    ])
  }

  unicode.format_table(rows, [:right, :left, :right, :right, :right, :right, :right, :right])
}

fn suggestion(tally: Tally, sign: Sign) -> Text {
  width = tally.suggested_width(sign) else return "-"
  "{sign.letter}{width}"
}

// One letter for each bit of the instruction's format, from the highest.
fn bit_pattern(tally: Tally, width: Width) -> Text {
  if tally.results.is_empty() { return "" }
  signed_width = tally.results.width(:signed) else panic("every range has a signed width")
  var pattern = ""
  for position in reverse 0..width {
    if tally.bits.is_always_zero(position) {
      pattern.push('0')
    } else if tally.bits.is_always_one(position) {
      pattern.push('1')
    } else {
      pattern.push(if position >= signed_width - 1 { 's' } else { 'x' })
    }
  }

  pattern
}

fn describe_trace(routine: Routine, wrong: Trace) -> Text {
  example = wrong.example
  """
    {wrong.count.with_noun("wrong output")} at {place(routine, example.site)}.
      Output {wrong.output_number} is {example.actual}, and should be {example.exact}.
      {describe_overflow(routine, wrong.overflow)}

    """
}

fn describe_overflow(routine: Routine, overflow: Overflow) -> Text {
  samples = overflow.samples_read.with_noun("sample")
  "Its first overflow was at {place(routine, overflow.site)} after {samples}."
}

fn place(routine: Routine, site: Site) -> Text {
  instruction = routine.instructions[site]
  "line {instruction.line} ({instruction.text})"
}

// Explains the bit patterns, and just the verdicts that this report has.
fn key(profile: Profile) -> Text {
  var text = "bits: 0 always zero, 1 always one, s the sign or a copy of it, x varies\n"
  for verdict in Verdict.all {
    if profile.tallies.size.any_below(site => profile.verdict(site) == verdict) {
      text.add("{verdict.name}: {verdict.meaning}\n")
    }
  }

  text
}
