// Builds the second draft a block at a time, on all cores. Nothing may be written until the whole
// list has been checked, so each block is built twice, once to be hashed and once to be written.
import cores
import crc
import io
import ./edit_file { Problem, Saved }
import ./edits { Edit, fits_at, position, size_written }
import ./fingerprint { Fingerprints, Hashes }
import ./input { Input }
import ./prose { Span }

// The system writes fastest in large pieces that start at round offsets.
const usual_block_size = 1 << 19

// How many blocks of a draft are built before they're saved.
const blocks_at_once = 8

// Where a block starts: at which edit, after how much of its output, and where in the first draft.
data Cursor { step: Size, written: Size, first_at: Size }

// An edit list, cut into blocks of the second draft. The last cursor is the end of the last block.
type Plan { list: [Edit], first_size: Size, cursors: List<Cursor> }
  claim position(@list) == @first_size and edits.pastes_what_it_cuts(@list)
  claim every step in @list {
    if step is :paste(source) { source.end <= @first_size }
  }
  claim @cursors.size >= 2
    and are_in_order(@list, @cursors)
    and @cursors[@cursors.size - 1].step == @list.size

// A part of the first draft, and what the edits make of it.
data Block { first: List<u8>, second: List<u8>, deletes_what_it_names: Bool }

// An edit list that has been found to give the draft that it names.
pub type Checked { plan: Plan, checksums: List<u32> }
  claim @checksums.size == @plan.cursors.size - 1

// The blocks that have been written. Only proofs can read them, so they take no memory.
pub type Output = List<ProofOnly<List<u8>>>

// Fails with a Problem if the list is damaged, or is for another draft.
pub fn check(first: Input, saved: Saved, block_size: Size = usual_block_size) -> Checked {
  require block_size > 0
  claim never uses files except [files.read]
  claim if succeeds { result.is_for(first, saved.list) }

  // Unless a read fails, a list is accepted just if it fits and has the right fingerprints.
  claim every draft: List<u8> {
    if first.holds(draft) and not fails io.Error(_) {
      succeeds
        == (edits.fits(draft, saved.list)
          and edits.pastes_what_it_cuts(saved.list)
          and any fingerprint.finish returned prints { prints == saved.prints })
    }
  }

  claim never panics except [fingerprint.count_overflows]

  plan = Plan.new(saved.list, first.size(), block_size) else {
    unchanged: [Edit; 1] = [:keep(first.size())]
    (prints, _) =
      (Plan.new(unchanged, first.size(), block_size) else panic("it fits")).try_out(first)
    fail if prints.first == saved.prints.first { Problem.damaged } else { Problem.wrong_draft }
  }

  (prints, checksums) = plan.try_out(first)
  if prints.first != saved.prints.first { fail Problem.wrong_draft }
  if prints.second != saved.prints.second { fail Problem.damaged }
  Checked { plan, checksums: checksums.map(sum => sum else fail Problem.damaged) }
}

pub spec fn Checked.is_for(self, first: Input, list: [Edit]) -> Bool {
  @plan.list == list and @plan.first_size == first.size()
}

// Returns a block of the second draft, or fails if the first has changed there since the check.
fn Checked.block(self, first: Input, number: Size) -> List<u8> {
  require number + 1 < @plan.cursors.size, first.size() == @plan.first_size
  claim every draft: List<u8> {
    if succeeds and first.holds(draft) { is_block_number(draft, @plan, number, result) }
  }

  claim if first is :in_memory(_) { succeeds }
  claim never panics

  block = @plan.build(first, number)
  if first is :in_file(file, _) and crc.crc32c(0, block.second) != @checksums[number] {
    fail file.error(:changed)
  }

  block.second
}

// Prints the second draft.
pub fn Checked.print(self, first: Input) -> Output {
  require first.size() == @plan.first_size
  claim never uses Stdout except [print_block]
  claim if succeeds { print_block.calls.size == result.size }
  claim never uses files except [files.read]
  claim every draft: List<u8> {
    if succeeds and first.holds(draft) { joined(result) == edits.written(draft, @plan.list) }
  }

  claim never panics

  // A fold writes one block while it builds the next, but it can't call its caller's `add`.
  output = cores.fold(
    @plan.block_numbers(),
    :in_order,
    Output(),
    number => @block(first, number),
    (edit printed, take block) => printed.push(print_block(block)),
  )

  prove every draft: List<u8> {
    if first.holds(draft) {
      every i in 0..output.size { is_block_number(draft, @plan, i, output[i]) }
    }
  }

  proof all_blocks_make_the_draft(@plan, output)
  output
}

fn print_block(block: [u8]) -> ProofOnly<List<u8>> {
  claim if succeeds { io.printed() == block and result == block }

  io.with_stdout(add => add(block))
  proof_only(block)
}

// Passes the second draft to `add`.
pub fn Checked.write(self, first: Input, add: fn([u8]) fails io.Error) -> Output {
  require first.size() == @plan.first_size
  claim never uses files except [files.read, add]
  claim every draft: List<u8> {
    if succeeds and first.holds(draft) { joined(result) == edits.written(draft, @plan.list) }
  }

  claim never panics

  var output = Output()
  while output.size + 1 < @plan.cursors.size {
    invariant every draft: List<u8> {
      if first.holds(draft) { are_first_blocks(draft, @plan, output) }
    }

    add_blocks(@batch(first, output.size), add, edit output)
  }

  proof all_blocks_make_the_draft(@plan, output)
  output
}

// Builds the next few blocks side by side.
fn Checked.batch(self, first: Input, start: Size) -> List<List<u8>> {
  require start + 1 < @plan.cursors.size, first.size() == @plan.first_size
  claim if succeeds { start < start + result.size < @plan.cursors.size }
  claim every draft: List<u8> {
    if succeeds and first.holds(draft) {
      every i in 0..result.size { is_block_number(draft, @plan, start + i, result[i]) }
    }
  }

  claim never panics

  numbers =
    List<Size>.filled_by(min(blocks_at_once, @plan.cursors.size - 1 - start), i => start + i)
  cores.map(numbers, number => @block(first, number))
}

fn add_blocks(blocks: [List<u8>], add: fn([u8]) fails io.Error, edit output: Output) {
  require output.size + blocks.size <= Size.max_items()
  claim if succeeds { output == old output + blocks }

  for block in blocks {
    add(block)
    output.push(proof_only(block))
  }
}

// Returns none unless the edits pass over all of the first draft, and paste just what they cut.
// Otherwise a short list could paste a long draft over and over, and fill the disk.
fn Plan.new(list: [Edit], first_size: Size, block_size: Size) -> Plan? {
  require block_size > 0
  claim (result is not none) == (position(list) == first_size and edits.pastes_what_it_cuts(list))
  claim if result is some(plan) { plan.list == list and plan.first_size == first_size }
  claim never panics

  if not edits.is_balanced(list, first_size) { return none }
  proof edits.pastes_are_inside(list)

  var cursors: List<Cursor> = [Cursor { step: 0, written: 0, first_at: 0 }]
  var first_at: Size = 0, next_block = Int(block_size)  // from the start of this edit's output
  for i, step in list {
    invariant first_at == position(list[..i]) and 0 <= next_block <= block_size
    invariant cursors.size == 1 or cursors[cursors.size - 1].step < i

    proof edits.positions_grow(list, i + 1, list.size)
    (read_size, written_size) = (step.read_size(), step.written_size())
    while next_block < written_size {
      invariant are_in_order(list, cursors)
      invariant cursors[cursors.size - 1].step < i
        or (cursors[cursors.size - 1].step == i and cursors[cursors.size - 1].written <= next_block)

      passed = min(next_block, read_size)
      cursors.push(Cursor { step: i, written: next_block, first_at: first_at + passed })
      next_block += block_size
    }

    next_block -= written_size
    first_at += read_size
  }

  cursors.push(Cursor { step: list.size, written: 0, first_at })
  Plan { list, first_size, cursors }
}

fn Plan.block_numbers(self) -> List<Size> { List.filled_by(@cursors.size - 1, number => number) }

// Returns the drafts' fingerprints, and the checksum of each block whose edits fit.
fn Plan.try_out(self, first: Input) -> (Fingerprints, List<u32?>) {
  require first.size() == @first_size
  claim if succeeds { result.1.size == @cursors.size - 1 }
  claim every draft: List<u8> {
    if succeeds and first.holds(draft) {
      every i, checksum in result.1 {
        (checksum is not none) == fit_between(draft, @list, @cursors[i].step, @cursors[i + 1].step)
      }
    }
  }

  var hashers = fingerprint.new_hashers(keeps_spares: false)
  with Hashes = edit hashers {
    checksums = cores.fold(
      @block_numbers(),
      :in_order,
      List<u32?>(),
      number => {
        block = @build(first, number)
        checksum: u32? = if block.deletes_what_it_names {
          crc.crc32c(0, block.second)
        } else {
          none
        }

        fingerprint.add_pieces(number, take block.first, take block.second)
        checksum
      },
      (edit checksums, take checksum) => checksums.push(checksum),
    )

    first.fail_if_changed()
    (fingerprint.finish(), checksums)
  }
}

fn Plan.build(self, first: Input, number: Size) -> Block {
  require number + 1 < @cursors.size, first.size() == @first_size
  claim every draft: List<u8> {
    if succeeds and first.holds(draft) {
      written_before(draft, @list, @cursors[number]) + result.second
        == written_before(draft, @list, @cursors[number + 1])
    }
  }

  claim every draft: List<u8> {
    if succeeds and first.holds(draft) {
      result.deletes_what_it_names
        == fit_between(draft, @list, @cursors[number].step, @cursors[number + 1].step)
    }
  }

  claim if first is :in_memory(_) { succeeds }
  claim never panics

  (from, to) = (@cursors[number], @cursors[number + 1])
  proof cursors_go_forward(@list, from, to)
  passed = first.read(Span { start: from.first_at, end: to.first_at })
  var second = List<u8>(), at: Size = 0, deletes_what_it_names = true
  second.reserve(usual_block_size)
  for i in from.step..min(to.step + 1, @list.size) {
    spec done = if i > to.step { to.written } else if i == from.step { from.written } else { 0 }

    invariant from.first_at + at == place_of(@list, min(i, to.step), done)
    invariant every draft: List<u8> {
      if first.holds(draft) { passed == draft[from.first_at..to.first_at] }
    }

    invariant every draft: List<u8> {
      if first.holds(draft) {
        written_before(draft, @list, from) + second
          == written_up_to(draft, @list, min(i, to.step), done)
      }
    }

    invariant every draft: List<u8> {
      if first.holds(draft) {
        deletes_what_it_names == fit_between(draft, @list, from.step, min(i, to.step))
      }
    }

    proof edits.positions_grow(@list, i + 1, @list.size)
    proof if i < to.step { edits.positions_grow(@list, i + 1, to.step) }

    // This is the part of the edit's output that's in the block.
    start = if i == from.step { from.written } else { 0 }
    end = if i == to.step { to.written } else { @list[i].written_size() }
    match @list[i] {
      :keep(_) => {
        second.extend(passed[at..at + end - start])
        at += end - start
      }
      :delete(text) => {
        if passed[at..at + text.size] != text { deletes_what_it_names = false }
        at += text.size
      }
      :insert(text) => second.extend(text[start..end])
      :cut(size) => at += size
      :paste(source) => {
        second.extend(first.read(Span { start: source.start + start, end: source.start + end }))
      }
    }
  }

  Block { first: passed, second, deletes_what_it_names }
}

// The cursors start where the list does, and each later one is in an edit's output or at the end.
spec fn are_in_order(list: [Edit], cursors: [Cursor]) -> Bool {
  cursors.size > 0
    and cursors[0] == Cursor { step: 0, written: 0, first_at: 0 }
    and every i in 1..cursors.size { is_block(list, cursors[i - 1], cursors[i]) }
}

spec fn is_block(list: [Edit], from: Cursor, to: Cursor) -> Bool {
  (from == Cursor { step: 0, written: 0, first_at: 0 } or can_end_block(list, from))
    and can_end_block(list, to)
    and (from.step < to.step or (from.step == to.step and from.written <= to.written))
}

spec fn can_end_block(list: [Edit], cursor: Cursor) -> Bool {
  (if cursor.step < list.size {
    cursor.written < size_written(list[cursor.step])
  } else {
    cursor.step == list.size and cursor.written == 0
  }) and cursor.first_at == place_of(list, cursor.step, cursor.written)
}

// Where the list is in the first draft, after some edits and `done` bytes of the next one's output.
spec fn place_of(list: [Edit], count: Int, done: Int) -> Int {
  require 0 <= count <= list.size

  position(list[..count]) + if count < list.size and list[count] is :keep(_) { done } else { 0 }
}

// What it has written by then.
spec fn written_up_to(draft: [u8], list: [Edit], count: Int, done: Int) -> [u8] {
  if not (0 <= count < list.size) { return edits.written(draft, list) }
  output = edits.written_by(draft, position(list[..count]), list[count])
  edits.written(draft, list[..count]) + output[..max(min(done, output.size), 0)]
}

spec fn written_before(draft: [u8], list: [Edit], cursor: Cursor) -> [u8] {
  written_up_to(draft, list, cursor.step, cursor.written)
}

spec fn fit_between(draft: [u8], list: [Edit], from: Int, to: Int) -> Bool {
  every i in 0..list.size {
    if from <= i < to { fits_at(draft, position(list[..i]), list[i]) }
  }
}

pub spec fn joined(blocks: [[u8]]) -> [u8] { blocks.flat_map(block => block) }

spec fn is_block_number(draft: [u8], plan: Plan, number: Int, block: [u8]) -> Bool {
  opaque

  0 <= number < plan.cursors.size - 1
    and written_before(draft, plan.list, plan.cursors[number]) + block
      == written_before(draft, plan.list, plan.cursors[number + 1])
}

spec fn are_first_blocks(draft: [u8], plan: Plan, blocks: [[u8]]) -> Bool {
  blocks.size < plan.cursors.size
    and every i in 0..blocks.size { is_block_number(draft, plan, i, blocks[i]) }
}

proof fn cursors_go_forward(list: [Edit], from: Cursor, to: Cursor) {
  require is_block(list, from, to)
  claim from.first_at <= to.first_at <= position(list)
}

proof fn all_blocks_make_the_draft(plan: Plan, blocks: [[u8]]) {
  require blocks.size == plan.cursors.size - 1
  claim every draft: List<u8> {
    if are_first_blocks(draft, plan, blocks) { joined(blocks) == edits.written(draft, plan.list) }
  } by {
    blocks_join_up(draft, plan, blocks)
  }
}

proof fn blocks_join_up(draft: [u8], plan: Plan, blocks: [[u8]]) {
  require are_first_blocks(draft, plan, blocks)
  claim joined(blocks) == written_before(draft, plan.list, plan.cursors[blocks.size])

  if blocks.size > 0 { blocks_join_up(draft, plan, blocks[..blocks.size - 1]) }
}
