// The text that stays, in a form that's easy to revise.
import parallel
import ./gap { Gap }
import ./omissions { Needed, Omissions }
import ./prose { Span }

// This many words in a row are no accident.
const firm_words = 4

// Each stretch has the same text in both drafts, unless that's in another case, and starts and ends
// with a word. They're in order, and all inside `middle`.
pub type Kept {
  pub readonly first: [u8],
  pub readonly second: [u8],
  middle: Gap,
  pub readonly stretches: List<Gap> = [],
}

// Takes the changes in batches.
pub fn Kept.between(first: [u8], second: [u8], middle: Gap, batches: [List<Gap>]) -> Kept {
  var kept = Kept { first, second, middle }, rest = middle
  kept.stretches.reserve(batches.sum(changes => changes.size) + 1)
  for changes in batches {
    for change in changes {
      kept.add(rest.up_to(change.first.start, change.second.start))
      rest = rest.starting_at(change.first.end, change.second.end)
    }
  }

  kept.add(rest)
  kept
}

// Leaves out the spaces at each end.
fn Kept.add(edit self, stretch: Gap) {
  text = stretch.first.of(@first)
  start = prose.skip_spaces(text, 0)
  if start < text.size {
    @stretches.push(stretch.without(start, text.size - prose.skip_spaces_back(text, text.size)))
  }
}

// Returns all that's before, between and after the stretches.
pub fn Kept.changes(self) -> List<Gap> {
  List.filled_by(@stretches.size + 1, i => @change_before(i))
}

pub fn Kept.has_change(self, change: Gap) -> Bool {
  change == @change_before(@stretches.partition_point(it => it.first.start < change.first.start))
}

fn Kept.change_before(self, i: Size) -> Gap {
  var change = @middle
  if @stretches.get(i - 1) is some(last) {
    change = change.starting_at(last.first.end, last.second.end)
  }

  if @stretches.get(i) is some(next) {
    change.up_to(next.first.start, next.second.start)
  } else {
    change
  }
}

// Gives up the words in some parts of each draft, and those that they were matched with. The parts
// have to be in order.
pub fn Kept.without(self, ours: [Span], theirs: [Span]) -> Kept {
  from self

  var rest = Kept { first: @first, second: @second, middle: @middle }
  rest.add_all_but(@stretches, ours, stretch => stretch.first)
  rest.add_all_but(replace(edit rest.stretches, []), theirs, stretch => stretch.second)
  rest
}

inline fn Kept.add_all_but(edit self, stretches: [Gap], parts: [Span], side: fn(Gap) -> Span) {
  @stretches.reserve(stretches.size)
  var later = parts
  for stretch in stretches {
    var rest = stretch
    while later.first() is some(part) and part.start < side(rest).end {
      if part.end > side(rest).start {
        @add(rest.without(0, side(rest).end - max(part.start, side(rest).start)))
        rest = rest.without(min(part.end, side(rest).end) - side(rest).start, 0)
      }

      if part.end > side(stretch).end { break }
      later = later[1..]
    }

    if rest == stretch { @stretches.push(stretch) } else { @add(rest) }
  }
}

// Keeps these paragraphs too, and gives up the words that are in their way. They have to be in
// order in both drafts.
pub fn Kept.with_paragraphs(self, paragraphs: [Gap]) -> Kept {
  from self

  var kept = @without(paragraphs.map(place => place.first), paragraphs.map(place => place.second))
  var rest = paragraphs, last: Gap? = none
  for stretch in replace(edit kept.stretches, []) {
    while rest.first() is some(next) and next.first.start < stretch.first.start {
      kept.stretches.push(next)
      (last, rest) = (next, rest[1..])
    }

    if (last?.second.end else 0) <= stretch.second.start
        and stretch.second.end <= (rest.first()?.second.start else @second.size) {
      kept.stretches.push(stretch)
    }
  }

  kept.stretches.extend(rest)
  kept
}

// Returns the runs of words that stay in a row, however they're spaced, if they have `firm_words`
// or a whole paragraph. Fails if that depends on what has been left out of the first draft.
pub fn Kept.firm_runs(self, omissions: Omissions) -> List<Gap> {
  follows_on = parallel.filled_by(@stretches.size, i => {
    (earlier, later) = (@stretches.get(i - 1) else return false, @stretches[i])
    not prose.has_words(@first[earlier.first.end..later.first.start])
      and not prose.has_words(@second[earlier.second.end..later.second.start])
  })

  var runs = List<Gap>()
  for i, stretch in @stretches {
    if follows_on[i] and edit runs.last() is some(run) {
      run = run.up_to(stretch.first.end, stretch.second.end)
    } else {
      runs.push(stretch)
    }
  }

  var firm = List<Gap>(), markers = List<Size>()
  for i, is_firm in parallel.map(runs, run => @is_firm(run)) {
    if is_firm { firm.push(runs[i]) } else { markers.extend(omissions.markers_in(runs[i].first)) }
  }

  if not markers.is_empty() { fail Needed { markers } }
  firm
}

fn Kept.is_firm(self, run: Gap) -> Bool {
  prose.first_words(run.first.of(@first), firm_words - 1).size < run.first.size()
    or @has_whole_paragraph(run)
}

fn Kept.has_whole_paragraph(self, run: Gap) -> Bool {
  var rest = run, began_together = false
  loop {
    ours = prose.starts_paragraph(@first, rest.first.start)
    theirs = prose.starts_paragraph(@second, rest.second.start)
    if ours or theirs { began_together = ours and theirs }

    size = prose.first_words(rest.first.of(@first), 1).size
    (first_end, second_end) = (rest.first.start + size, rest.second.start + size)
    if began_together
        and prose.ends_paragraph(@first, first_end)
        and prose.ends_paragraph(@second, second_end) {
      return true
    }

    if first_end == run.first.end { return false }
    rest =
      rest.starting_at(prose.skip_spaces(@first, first_end), prose.skip_spaces(@second, second_end))
  }
}
