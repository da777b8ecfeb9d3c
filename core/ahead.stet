// Compares the rest of a long list with its old view on several cores, before changes.stet gets
// there. Each core starts at a guess. What it finds for a row at an offset is true whether or not
// the guess was right, and is only used if that row is then tried at that offset.

import parallel
import ./bytecode { Program }
import ./quick_backward { Comparer, Revision }
import ./rows { Row, Rows, extends }
import ./span { Span }
import ./syntax { Cursor }
import ./vectors
import ./view_keys

// An offset in the edited view, and the row of the item that seems to be there.
pub data Guess { start: Int, row: Int }

data Compared { guess: Guess, revision: Revision }

pub type Ahead {
  // They're in the edited view's order, and `next` is the first that hasn't been passed.
  items: List<Compared> = [],
  next: Int = 0,
  // How far the edited view has been searched for guesses. No part of it is searched twice.
  searched_end: Int = 0,
}

pub fn Ahead.new() -> Ahead { Ahead {} }

// How much work one edited list has been so far.
pub type Effort {
  // The old list's first row.
  first: Int?,
  // Where the last item ended.
  end: Int,
  // How many bytes have been compared since an item last had its old ones.
  compared_size: Int = 0,
  has_gone_ahead: Bool = false,
}

pub inline fn Effort.new(first: Int?, start: Int) -> Effort { Effort { first, end: start } }

// Counts an item that's been matched.
pub inline fn Effort.note(edit self, item: Span, is_intact: Bool) {
  @compared_size = if is_intact { 0 } else { @compared_size + item.size() }
  @end = item.end
}

// Whether the rest of a list, from the item at `start`, may be worth several cores.
pub inline fn Ahead.is_due(self, effort: Effort, rows: Rows, start: Int) -> Bool {
  effort.compared_size >= rows.side.long_list_size / 2
    and not effort.has_gone_ahead
    and start >= @searched_end
}

const guess_count = 16
const max_tries = 100

// Compares the rest of a list on several cores, from the item at `next`. Other items are found by
// looking for the text between that one's first name and the item before it.
pub fn Ahead.compare_rest(
  edit self,
  program: Program,
  edit rows: Rows,
  edited: [u8],
  edit comparer: Comparer,
  edit effort: Effort,
  next: Guess,
) {
  claim extends(rows.all, old rows.all)

  effort.has_gone_ahead = true
  if @next < @items.size { return }

  size = likely_rest(program, rows, edited, next) / guess_count
  if size < rows.side.long_list_size / 4 { return }

  seam = edited[effort.end - 2..next.start + edited[next.start..].find_or_end(':')]
  routine = rows.all[next.row].routine
  var guesses: List<Guess> = [next]
  @searched_end = next.start + guess_count * size
  for k in 1..guess_count {
    var from = next.start + k * size
    end = from + size

    // An item is only tried if it ends soon, and the next try comes after it. So text that's made
    // to look like items inside one another isn't read again for each of them.
    nearby = edited.first_items(end + size)
    for _ in 0..max_tries {
      from += (edited[from..end].find_bytes(seam) else break) + 1
      start = from + 1 + next.start - effort.end
      item_end = vectors.skip_brackets(nearby, start)
        else (vectors.skip_value(nearby, start) catch _ { break })

      found = guess_at(program, edit rows, edited, edit comparer, routine, effort.first, start)
      if found is some(guess) {
        guesses.push(guess)
        break
      }

      from = min(item_end - 2, end)
    }
  }

  (@items, @next) = (compare_runs(program, rows, edited, guesses, edit comparer), 0)
}

// Returns the size of a list's text from `next` on. Its end isn't known yet, so it's taken to be as
// far through the text as it was before.
fn likely_rest(program: Program, rows: Rows, edited: [u8], next: Guess) -> Int {
  Row { routine, parent, view, .. } = rows.all[next.row]
  list = rows.field(parent, u32(program.routines[routine].list_register))
  share = F64(list.end - view.start) / F64(rows.view.size)
  (share * F64(edited.size)).to_int_clamped(0, edited.size - next.start)
}

// Returns the shown row that the text at `start` has the key and the form of. That text may not be
// an item at all.
fn guess_at(
  program: Program,
  edit rows: Rows,
  edited: [u8],
  edit comparer: Comparer,
  routine: Int,
  first: Int?,
  start: Int,
) -> Guess? {
  claim extends(rows.all, old rows.all)

  key = view_keys.find(program, routine, edited, start, is_checked: false) catch _ { return none }
  row = try (rows.find_item(routine, first, edited, key) catch _ { none })
  if rows.all[row].is_hidden { return none }
  _ = try comparer.compare(program, rows, row, edited, start)
  Guess { start, row }
}

// Compares the items from each guess to the next, and gives their replacements to `owner`.
fn compare_runs(
  program: Program,
  rows: Rows,
  edited: [u8],
  guesses: [Guess],
  edit owner: Comparer,
) -> List<Compared> {
  runs = parallel.filled_by(guesses.size, k => {
    var comparer = Comparer(program)
    stop = guesses.get(k + 1)?.start else edited.size
    items = compare_run(edit comparer, program, rows, edited, guesses[k], stop)
    (items, comparer.into_replacements())
  })

  var all = List<Compared>()
  for (items, replacements) in take runs {
    shift = owner.add_replacements(replacements)
    for item in items {
      revision = Revision { ..item.revision, replacements: item.revision.replacements.moved(shift) }
      all.push(Compared { guess: item.guess, revision })
    }
  }

  all
}

// Goes on until an item isn't the one that came next before, or has more than its values changed.
fn compare_run(
  edit comparer: Comparer,
  program: Program,
  rows: Rows,
  edited: [u8],
  first: Guess,
  stop: Int,
) -> List<Compared> {
  var items = List<Compared>(), guess = copy first
  while guess.start < stop {
    revision = comparer.compare(program, rows, guess.row, edited, guess.start) else break
    items.push(Compared { guess, revision })

    var cursor = Cursor { at: revision.end, closer: ']', count: 1 }
    if not (cursor.next(edited) catch _ { false }) { break }
    guess = Guess { start: cursor.at, row: rows.skip_hidden(rows.next_item(guess.row)) else break }
  }

  items
}

// Returns what was found for this row at this offset. The offsets can't go down from call to call.
pub fn Ahead.find(edit self, guess: Guess) -> Revision? {
  claim if result is some(revision) { @items.has(Compared { guess, revision }) }

  while @next < @items.size and @items[@next].guess.start < guess.start { @next += 1 }
  item = try @items.get(@next)
  if item.guess == guess { item.revision } else { none }
}
