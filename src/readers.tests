import random
import ./assembler
import ./model
import ./unrolled

// For each instruction, the sites of those that can read its result in their formats.
fn readers(source: Str) -> List<List<Int>> {
  routine = assembler.assemble(source)
  sites = routine.instructions.size
  sources = find(routine).sources
  List.filled_by(sites, writer => List.filled_by(sites, site => site).filter(reader => {
    sources[reader].any(node => node == writer or (node >= sites and sources[node].has(writer)))
  }))
}

test "a result is read until its name is assigned again" {
  expect readers("x = in s8\nout s8 x\nx = add s8 x, x\nout s8 x") == [[1, 2], [], [3], []]
}

test "a later pass reads a result, if the routine has one" {
  expect readers("var x = 0\nout s8 x\nx = in s8") == [[], [0]]
  expect readers("var x = 0\nout s8 x\nx = mov s8 1") == [[], []]
}

test "a later turn reads a result, if the loop has one" {
  loop_body = "out s8 x\nx = neg s8 x\nend"
  expect readers("x = in s8\nrepeat 2\n{loop_body}") == [[1, 2], [], [1, 2]]
  expect readers("x = in s8\nrepeat 1\n{loop_body}") == [[1, 2], [], []]
}

test "an assignment in a loop hides earlier ones from what follows it" {
  expect readers("x = in s8\nrepeat 2\nx = mov s8 1\nend\nout s8 x") == [[], [2], []]
}

test "a loop's counter isn't the variable that later takes its name" {
  expect readers("repeat 2 as i\nout s8 i\nend\ni = in s8") == [[], []]
}

test "every load reads every store to its own array" {
  source = """
    array t[2]
    array u[2]
    x = load s8 t[0]
    store s8 t[1], 1
    store s8 u[0], 1
    x = load s8 u[1]
    x = load s8 t[1]
    """
  expect readers(source) == [[], [0, 4], [3], [], []]
}

test "only an `and` with a constant masks bits" {
  (line, bits) = each(
    ("y = and s8 x, 0", 1),
    ("y = and s8 x, 255", 8),
    ("y = and s8 256, x", 9),
    ("y = and s8 x, fixed", 2),
    ("y = and s8 x, 0xffffffffffffffff", 64),
    ("y = and s8 x, -2", 64),
    ("y = and s8 x, i", 64),
    ("y = and s8 x, later", 64),
    ("y = or s8 x, 3", 64),
  )

  source = "var fixed = 3\nvar later = 3\nrepeat 9 as i\nx = in s8\n{line}\nend\nlater = in s8"
  expect unmasked_bits(assembler.assemble(source)) == [64, bits, 64]
}

test "the readers are those of the routine with its loops written out" (seed: u64) {
  var rng = random.new(seed)
  for _ in 0..20 {
    // Without its first line, a routine usually has no `in`.
    lines = model.random_lines(edit rng)
    statements = unrolled.with_random_loops(edit rng, lines[rng.below(2)..])
    source = unrolled.source(statements)
    uses = unrolled.uses(statements)
    expect readers(source) == uses.map(each => each.as_number.keys().sorted())
    expect find(assembler.assemble(source)).steers
      == uses.map(each => not each.as_steering.is_empty())
  }
}
