// Builds the second draft a block at a time, on all cores. Nothing may be written until the whole
// list has been checked, so each block is built twice, once to be hashed and once to be written.
import cores
import crc
import ./edit_file { Problem, Saved }
import ./edits { Edit }
import ./fingerprint { Fingerprints, Hashes }
import ./input { Input }
import ./prose { Span }

// The system writes fastest in large pieces that start at round offsets.
const usual_block_size = 1 << 19

// Where a block starts: at which edit, after how much of its output, and where in the first draft.
data Cursor { step: Size, written: Size, first_at: Size }

// An edit list, cut into blocks of the second draft. The last cursor is the end of the last block.
type Plan { list: [Edit], cursors: List<Cursor> }

// A part of the first draft, and what the edits make of it.
data Block { first: List<u8>, second: List<u8>, deletes_what_it_names: Bool }

// An edit list that has been found to give the draft that it names.
pub type Checked { plan: Plan, checksums: List<u32> }

// Fails with a Problem if the list is damaged, or is for another draft.
pub fn check(first: Input, saved: Saved, block_size: Size = usual_block_size) -> Checked {
  require block_size > 0

  plan = Plan.new(saved.list, first.size(), block_size) else {
    unchanged: [Edit; 1] = [:keep(first.size())]
    (prints, _) =
      (Plan.new(unchanged, first.size(), block_size) else panic("it fits")).try_out(first)
    fail if prints.first == saved.prints.first { Problem.damaged } else { Problem.wrong_draft }
  }

  (prints, checksums) = plan.try_out(first)
  if prints.first != saved.prints.first { fail Problem.wrong_draft }
  if prints.second != saved.prints.second { fail Problem.damaged }
  Checked { plan, checksums: checksums.map(sum => sum else fail Problem.damaged) }
}

pub fn Checked.block_numbers(self) -> List<Size> { @plan.block_numbers() }

// Returns a block of the second draft, or fails if the first has changed there since the check.
pub fn Checked.block(self, first: Input, number: Size) -> List<u8> {
  block = @plan.build(first, number)
  if crc.crc32c(0, block.second) != @checksums[number] { fail first.changed_error() }
  block.second
}

// Returns none unless the edits pass over all of the first draft, and paste just what they cut.
// Otherwise a short list could paste a long draft over and over, and fill the disk.
fn Plan.new(list: [Edit], first_size: Size, block_size: Size) -> Plan? {
  var cursors: List<Cursor> = [Cursor { step: 0, written: 0, first_at: 0 }]
  var cuts = List<Span>(), pastes = List<Span>(), pasted_size: Size = 0
  var first_at: Size = 0, next_block: Size = block_size  // from the start of this edit's output
  for i, step in list {
    (read_size, written_size) = (step.read_size(), step.written_size())
    if read_size > first_size - first_at { return none }
    if step is :cut(size) { cuts.push(Span { start: first_at, end: first_at + size }) }
    if step is :paste(source) {
      if written_size > first_size - pasted_size { return none }
      pasted_size += written_size
      pastes.push(source)
    }

    while next_block < written_size {
      passed = min(next_block, read_size)
      cursors.push(Cursor { step: i, written: next_block, first_at: first_at + passed })
      next_block += block_size
    }

    next_block -= written_size
    first_at += read_size
  }

  if first_at != first_size or pastes.sorted_by(source => source.start) != cuts { return none }
  cursors.push(Cursor { step: list.size, written: 0, first_at })
  Plan { list, cursors }
}

fn Plan.block_numbers(self) -> List<Size> { List.filled_by(@cursors.size - 1, number => number) }

// Returns the drafts' fingerprints, and the checksum of each block whose edits fit.
fn Plan.try_out(self, first: Input) -> (Fingerprints, List<u32?>) {
  var hashers = fingerprint.new_hashers(keeps_spares: false)
  with Hashes = edit hashers {
    checksums = cores.fold(
      @block_numbers(),
      :in_order,
      List<u32?>(),
      number => {
        block = @build(first, number)
        checksum: u32? = if block.deletes_what_it_names {
          crc.crc32c(0, block.second)
        } else {
          none
        }

        fingerprint.add_pieces(number, take block.first, take block.second)
        checksum
      },
      (edit checksums, take checksum) => checksums.push(checksum),
    )

    first.fail_if_changed()
    (fingerprint.finish(), checksums)
  }
}

fn Plan.build(self, first: Input, number: Size) -> Block {
  (from, to) = (@cursors[number], @cursors[number + 1])
  passed = first.read(Span { start: from.first_at, end: to.first_at })
  var second = List<u8>(), at: Size = 0, deletes_what_it_names = true
  second.reserve(usual_block_size)
  for i in from.step..min(to.step + 1, @list.size) {
    // This is the part of the edit's output that's in the block.
    start = if i == from.step { from.written } else { 0 }
    end = if i == to.step { to.written } else { @list[i].written_size() }
    match @list[i] {
      :keep(_) => {
        second.extend(passed[at..at + end - start])
        at += end - start
      }
      :delete(text) => {
        if passed[at..at + text.size] != text { deletes_what_it_names = false }
        at += text.size
      }
      :insert(text) => second.extend(text[start..end])
      :cut(size) => at += size
      :paste(source) => {
        second.extend(first.read(Span { start: source.start + start, end: source.start + end }))
      }
    }
  }

  Block { first: passed, second, deletes_what_it_names }
}
