// Runs a routine on samples as they arrive, and profiles each instruction.

import ./causes { Overflow, Site }
import ./formats { Format }
import ./losses { has_line, is_earliest }
import ./operations { Operation, Trap }
import ./packer { Packer }
import ./profiles { Output, Profile, Tally }
import ./routines { Action, Element, Loop, Register, Routine }
import ./shadow { Trapped, Value }

// A step costs time and memory for each line whose error is in its operands. A caller that needs no
// verdicts can bound that, which changes no value, range or trap.
pub type Tracing =
  | every_line
  | up_to(lines: Size)  // errors are told apart until more than so many lines have overflowed

// Why a run ended early.
pub data Stop { trap: Trap, culprit: Culprit }

pub type Culprit =
  | routine  // it would have trapped with no overflow at all
  | overflow(first: Overflow)
  | untraced_overflow  // too many lines had overflowed to tell which

pub type Machine {
  registers: List<Value>,
  arrays: List<List<Value>>,
  tracing: Tracing,
  packer: Packer = Packer.new(),
  steps: Int = 0,
  pub readonly site: Site = 0,  // the next instruction, or the one that trapped
  pub readonly samples_read: Int = 0,
  pub readonly is_mid_pass: Bool = false,

  // These two hold causes, which mean nothing once errors are pooled. So they're private, and only
  // `stop` and `traced_profile` give them out.
  trapped: Trapped? = none,
  profile: Profile,
}
  // However much has wrapped, nothing is blamed until an output is wrong or the run traps.
  claim if @profile.wrong_outputs == 0 and @trapped is none {
    every site: Site { not @profile.is_blamed(site) }
  }

  // A value stays in its instruction's record for the rest of the run.
  claim every method { @profile.keeps(old @profile) }

pub fn Machine.new(routine: Routine, tracing: Tracing) -> Machine {
  Machine {
    registers: routine.registers.map(number => Value.of(number)),
    arrays: routine.arrays.map(array => array.map(number => Value.of(number))),
    tracing,
    profile: Profile.new(routine.instructions.size),
  }
}

pub fn Machine.tallies(self) -> [Tally] { @profile.tallies }

pub fn Machine.has_wrong_output(self) -> Bool { @profile.wrong_outputs > 0 }

// The profile with its verdicts and traces, or none if the run has passed its limit on tracing.
pub fn Machine.traced_profile(self) -> read Profile? {
  claim if @tracing is :every_line { result is not none }

  if @are_errors_pooled() { none } else { @profile }
}

pub fn Machine.stop(self) -> Stop? {
  trapped = try @trapped
  culprit: Culprit = match trapped.cause {
    none => :routine
    some(_) if @are_errors_pooled() => :untraced_overflow
    some(cause) => :overflow(cause.first)
  }

  Stop { trap: trapped.trap, culprit }
}

fn Machine.are_errors_pooled(self) -> Bool {
  @tracing is :up_to(lines) and @profile.overflowed_lines > lines
}

// Runs the routine over and over until the samples are used up. The next call carries on from
// there, so it makes no difference how the samples are divided among calls.
pub fn Machine.feed(edit self, routine: Routine, samples: [i128], emit: fn(Output)) {
  require routine.has_input()

  var used = 0
  while used < samples.size and @trapped is none {
    used += @run_pass(routine, samples[used..], emit)
  }
}

// Runs to the routine's end, a trap, or an `in` that has no sample. Returns how many it used.
pub inline fn Machine.run_pass(
  edit self,
  routine: Routine,
  samples: [i128],
  emit: fn(Output),
) -> Size {
  var used: Size = 0
  @is_mid_pass = true
  while @site < routine.instructions.size {
    instruction = routine.instructions[@site]
    var sample: i128 = 0
    if instruction.action is :input(_) {
      sample = samples.get(used) else return used
      used += 1
      @samples_read += 1
    }

    @execute(instruction.action, instruction.format, sample, emit) catch trapped {
      @halt(trapped)
      return used
    }

    @advance(instruction.ends)
    @steps += 1
    if @packer.is_due() { @pack_if_all_right() }
  }

  @site = 0
  @is_mid_pass = false
  used
}

fn Machine.pack_if_all_right(edit self) { @packer.pack_if_all_right(edit @registers, edit @arrays) }

// What an instruction gives if nothing wraps, or none if it has no result.
spec fn Machine.exact_result(self, action: Action, sample: i128) -> i128? {
  match action {
    :input(_) => sample
    :output(from) | :store(_, from) => @exact(from)
    :compute(_, operation, a, b) => operation.exact(try @exact(a), try @exact(b)) catch _ {
      return none
    }
    :select(_, condition, if_nonzero, if_zero) =>
      @exact(if @exact(condition) != 0 { if_nonzero } else { if_zero })
    :load(_, from) => (try @arrays.get(from.array)).get(try Int.of(try @exact(from.index)))?.exact
  }
}

spec fn Machine.exact(self, register: Register) -> i128? { @registers.get(register)?.exact }

// Runs the instruction at `site`. Only an `in` reads the sample.
inline fn Machine.execute(
  edit self,
  action: Action,
  format: Format,
  sample: i128,
  emit: fn(Output),
) {
  // Every result reaches its own instruction's record, and no other.
  claim if succeeds {
    (old self).exact_result(action, sample) is some(exact)
      and @profile.tallies[old @site].has_result(exact)
  }

  claim @profile.differs_only_at(old @site, old @profile)

  // So does each operand that's needed whole, even if the instruction then traps.
  claim if action is :compute(_, operation, a, b) and not operation.is_modular {
    operands = @profile.tallies[old @site].operands
    operands.has((old @registers)[a].exact)
      and (operation is :shift_right or operands.has((old @registers)[b].exact))
  }

  // Every wrong output is counted, and no other instruction adds to the blame.
  spec is_wrong_output = action is :output(from)
    and format.wrap((old @registers)[from].actual) != (old @registers)[from].exact
  claim @profile.wrong_outputs == old @profile.wrong_outputs + Int(is_wrong_output)
  claim is_wrong_output or @profile.adds_blame(none, old @profile)

  // A wrong output is traced to the earliest of its remaining errors, and blames only their lines.
  claim if action is :output(from)
      and (old @registers)[from].read_as(format, (old self).here()) returns sent
      and sent.cause() returns some(cause) {
    output = Output { site: old @site, actual: sent.actual, exact: sent.exact }
    is_earliest(cause.first, sent.remaining())
      and @profile.adds_trace(output, cause.first, old @profile)
      and @profile.adds_blame(cause, old @profile)
      and every site: Site { cause.sites.has(site) == has_line(sent.remaining(), site) }
  }

  match action {
    :input(to) => @registers[to] = @convert(Value.of(sample), format)
    :output(from) => emit(@output(from, format))
    :compute(to, operation, a, b) => @compute(to, operation, format, a, b)
    :select(to, condition, if_nonzero, if_zero) => {
      chosen = shadow.select(@registers[condition], @registers[if_nonzero], @registers[if_zero])
      @registers[to] = @convert(chosen, format)
    }
    :load(to, from) => @registers[to] = @convert(@load(from), format)
    :store(to, from) => @store(to, @convert(@registers[from], format))
  }
}

inline fn Machine.advance(edit self, ends: [Loop]) {
  for repeat in ends {
    next = @registers[repeat.counter].exact + 1
    if next < repeat.count {
      @registers[repeat.counter] = Value.of(next)
      @site = repeat.start
      return
    }

    @registers[repeat.counter] = Value.of(0)
  }

  @site += 1
}

inline fn Machine.compute(
  edit self,
  to: Register,
  operation: Operation,
  format: Format,
  a: Register,
  b: Register,
) {
  // The shortcuts give the same numbers as the whole calculation.
  claim if succeeds {
    value = @registers[to]
    shadow.is_outcome(
      operation,
      format,
      (old @registers)[a],
      (old @registers)[b],
      value.actual,
      value.exact,
    )
  }

  first = @registers[a].exact
  second = @registers[b].exact
  var operands_fit = true
  if not operation.is_modular {
    operands_fit = @use_whole(first, format) & (operation.is_shift() or @use_whole(second, format))
  }

  if operands_fit
      and shadow.compute_plainly(operation, format, @registers[a], @registers[b]) is some(exact) {
    @profile.add_result(@site, exact)
    @registers[to] = Value.of(exact)
    return
  }

  // A step overflows once at most. Its operands are counted first, since it may go on to trap.
  if not operands_fit { @profile.add_overflow(@site) }
  value = shadow.compute_sharing_losses(operation, format, @registers[a], @registers[b]) else {
    @packer.charge(@registers[a])
    @packer.charge(@registers[b])
    shadow.compute(operation, format, @registers[a], @registers[b], @here())
  }

  @observe(value, format, overflowed: operands_fit and not format.holds(value.exact))
  @registers[to] = value
}

// Records an operand that the format has to hold, and returns whether it does.
inline fn Machine.use_whole(edit self, exact: i128, format: Format) -> Bool {
  @profile.add_operand(@site, exact)
  format.holds(exact)
}

inline fn Machine.load(self, from: Element) -> Value {
  (actual, exact) = @positions(from)
  array = @arrays[from.array]
  if actual == exact { return array[exact] }
  shadow.misrouted(array[actual], array[exact], @registers[from.index])
}

inline fn Machine.store(edit self, to: Element, take value: Value) {
  (actual, exact) = @positions(to)
  edit array = @arrays[to.array]
  if actual == exact {
    array[exact] = value
  } else {
    // A wrong index spoils the element that's overwritten, and the one that should have been.
    index = @registers[to.index]
    if value.spoils(array[actual]) or array[exact].spoils(value) {
      cause = index.cause() else never
      @profile.add_corruption(cause.sites)
    }

    array[actual] = shadow.misrouted(value, array[actual], index)
    array[exact] = shadow.misrouted(array[exact], value, index)
  }
}

// Where an element is for the machine, and where it is for the exact routine.
inline fn Machine.positions(self, element: Element) -> (Size, Size) {
  index = @registers[element.index]
  size = @arrays[element.array].size
  if not 0 <= index.exact < size { fail Trapped { trap: :bad_index } }
  if not 0 <= index.actual < size { fail Trapped { trap: :bad_index, cause: index.cause() } }
  (Size(index.actual), Size(index.exact))
}

fn Machine.output(edit self, from: Register, format: Format) -> Output {
  claim result.actual == format.wrap((old @registers)[from].actual)
  claim result.exact == (old @registers)[from].exact and result.site == @site

  // An output is counted as wrong if it differs from the exact one, and only then.
  claim @profile.wrong_outputs == old @profile.wrong_outputs + Int(result.actual != result.exact)

  value = @convert(@registers[from], format)
  output = Output { site: @site, actual: value.actual, exact: value.exact }
  @profile.add_output(output, value.cause())
  output
}

// Reads a value in the format of an instruction that only moves it, and records that result.
inline fn Machine.convert(edit self, source: Value, format: Format) -> Value {
  if source.read_quickly(format) is some(value) {
    @profile.add_result(@site, value.exact)
    return value
  }

  @packer.charge(source)
  value = source.read_as(format, @here())
  @observe(value, format, overflowed: not format.holds(value.exact))
  value
}

inline fn Machine.observe(edit self, value: Value, format: Format, overflowed: Bool) {
  @profile.add_result(@site, value.exact)
  if overflowed { @profile.add_overflow(@site) }
  if not value.is_right() { @profile.add_corruption(value.corrupted_by(format)) }
}

// Pooled errors are all filed under one site, so that they merge. It stands for no instruction.
const pool: Site = 0

fn Machine.here(self) -> Overflow {
  site = if @are_errors_pooled() { pool } else { @site }
  Overflow { step: @steps, site, samples_read: @samples_read }
}

fn Machine.halt(edit self, take trapped: Trapped) {
  claim @profile.adds_blame(old trapped.cause, old @profile)

  if trapped.cause is some(cause) { @profile.blame(cause) }
  @trapped = trapped
}
