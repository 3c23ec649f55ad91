// The command line. This is the only module that writes anything.
import cli
import io
import tasks
import terminal
import ./abridge
import ./comparison { Comparison }
import ./edit_file
import ./fingerprint
import ./input { Input }
import ./rebuild
import ./style { Style }

// Shows which words changed between two drafts, and which paragraphs moved.
type Command =
  | compare(first: cli.File, second: cli.File, CompareOptions)  // print a marked-up copy
  | apply(first: cli.File, edits: cli.File, ApplyOptions)       // rebuild the second draft

data CompareOptions {
  context: Size = 8,  // how many words to show on each side of a change
  spaces: Bool,       // also show changes that only affect spacing
  reuse: Bool,        // show what changed in deleted text that came back elsewhere
  ignore_case: Bool,  // treat the letters A to Z as the same in either case
  edits: cli.File?,   // save the edit list in this file
}

data ApplyOptions {
  out: cli.File?,  // save the draft in this file, and don't print it
}

Command is cli.Cli

CompareOptions is cli.Cli {
  context as "-c --context WORDS", ignore_case as "-i --ignore-case", edits as "-e --edits FILE"
}

ApplyOptions is cli.Cli { out as "-o --out FILE" }

// The exit codes are the same as diff's.
const success: u8 = 0
const drafts_differ: u8 = 1
const trouble: u8 = 2

// Only these two commands change a file, and their claims say when.
claim never uses files except [files.read, io.save_or_print]
claim never uses io.save_or_print except [run_compare, run_apply]

// Apart from the help, all output goes through an `add` that fails as soon as any has been lost.
claim never uses Stdout except [io.save_or_print, io.with_stdout, cli.read, cli.report]

data OutputIsInput {}

spec fn is_found_to_be_another_file(output: Path?, input_path: Path) -> Bool {
  any io.is_same_file(one, other) returned false { output == one and other == input_path }
}

fn refuse_to_overwrite(output: Path?, first_input: Path, second_input: Path) {
  path = output else return
  if io.is_same_file(path, first_input) or io.is_same_file(path, second_input) {
    fail OutputIsInput {}
  }
}

// Returns the comparison to show. If that ignores case and a list is to be saved, also returns an
// exact one.
fn comparisons(first: Input, second: Input, options: CompareOptions) -> (Comparison, Comparison?) {
  claim if succeeds and options.edits is not none { not (result.1 else result.0).ignores_case }

  settings = abridge.Settings { context_words: options.context }
  shown =
    Comparison.of(first, second, abridge.Settings { ..settings, ignores_case: options.ignore_case })
  if not options.ignore_case or options.edits is none { return (shown, none) }
  (shown, Comparison.of(first, second, settings))
}

fn run_compare(first_path: Path, second_path: Path, options: CompareOptions) -> u8 {
  claim before io.save_or_print(output, _) {
    is_found_to_be_another_file(output, first_path)
      and is_found_to_be_another_file(output, second_path)
  }

  // A pipe only gives its text once, so nothing may go back to a draft's name.
  claim input.open_pair.calls.size <= 1
  claim never uses io.read except [input.open_pair]
  claim never uses io.open except [input.open_pair]

  refuse_to_overwrite(options.edits?.path(), first_path, second_path)

  var (first, second) = input.open_pair(first_path, second_path)
  (compared, exact) = comparisons(first, second, options) catch io.Error { reason: :changed, .. } {
    first.load()
    second.load()
    comparisons(first, second, options)
  }

  style = Style {
    context_words: options.context,
    shows_spaces: options.spaces,
    shows_reuse: options.reuse,
    ignores_case: options.ignore_case,
    has_color: terminal.palette(:output) is not :plain | :no_color,
  }

  // The copy is marked up while the list is on its way to the disk.
  page = if options.edits?.path() is some(path) {
    to_save = exact else compared
    tasks.all(
      () => compared.marked_up(style),
      () => io.save_or_print(path, add => for piece in to_save.saved_list() { add(piece) }),
    ).0
  } else {
    compared.marked_up(style)
  }

  io.with_stdout(add => for part in page { add(part) })
  if compared.are_same() { success } else { drafts_differ }
}

fn run_apply(first_path: Path, edits_path: Path, options: ApplyOptions) -> u8 {
  claim before io.save_or_print(output, _) {
    is_found_to_be_another_file(output, first_path)
      and is_found_to_be_another_file(output, edits_path)
  }

  // Nothing is written until the whole list has passed its check.
  claim before io.save_or_print(_, _) { rebuild.check returned _ }
  claim before io.with_stdout(_) { rebuild.check returned _ }
  claim before rebuild.Checked.print(_, _) { rebuild.check returned _ }

  // The list that's checked is the one in the file.
  claim before edit_file.decode(file, _) {
    any io.read(from, _) returned contents { from == edits_path and contents == file }
  }

  claim before rebuild.check(_, list, _) {
    any edit_file.decode returned decoded { decoded == list }
  }

  claim never panics except [fingerprint.count_overflows]
  claim if succeeds {
    rebuild.Checked.print returned _ or rebuild.Checked.write returned _
  }

  refuse_to_overwrite(options.out?.path(), first_path, edits_path)
  var first = input.open(first_path)
  saved = edit_file.decode(io.read(edits_path))
  checked = rebuild.check(first, saved) catch io.Error { reason: :changed, .. } {
    first.load()
    rebuild.check(first, saved)
  }

  if options.out is some(file) {
    _ = save_draft(checked, first, file.path())
  } else {
    _ = checked.print(first)
  }

  success
}

// A claim can't see what's saved, but it can see what the same calls print if there's no path. So
// nothing here may treat the two cases differently.
inline fn save_draft(checked: rebuild.Checked, first: Input, out: Path?) -> rebuild.Output {
  claim if succeeds and out is none { io.printed() == rebuild.joined(result) }

  var output = rebuild.Output()
  io.save_or_print(out, add => { output = checked.write(first, add) })
  output
}

fn main() -> u8 {
  command = cli.read<Command>("worddiff") catch e { return cli.report(e) }
  match command {
    :compare(first, second, options) => run_compare(first.path(), second.path(), options)
    :apply(first, edits, options) => run_apply(first.path(), edits.path(), options)
  } catch e {
    match e {
      OutputIsInput(_) => io.report(trouble, "worddiff: the output would overwrite an input")
      edit_file.Problem(problem) => io.report(trouble, "worddiff: {problem}")
      io.Error(reason) => io.report(trouble, "worddiff: {reason}")
    }
  }
}
