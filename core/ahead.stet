// Compares the rest of a long list with its old view on several cores, before changes.stet gets
// there. Each core starts at a guess. What it finds for a row at an offset is true whether or not
// the guess was right, and is only used if that row is then tried at that offset.

import parallel
import ./bytecode { Program }
import ./quick_backward { Comparer, Revision }
import ./rows { Rows }
import ./syntax { Cursor }

// An offset in the edited view, and the row of the item that seems to be there.
pub data Guess { start: Int, row: Int }

data Compared { guess: Guess, revision: Revision }

// It's in the edited view's order, and `next` is the first that hasn't been passed.
pub type Ahead { items: List<Compared> = [], next: Int = 0 }

pub fn Ahead.new() -> Ahead { Ahead {} }

pub fn Ahead.is_empty(self) -> Bool { @next == @items.size }

// Compares the items from each guess to the next, and gives their replacements to `owner`.
pub fn Ahead.of(
  program: Program,
  rows: Rows,
  edited: [u8],
  guesses: [Guess],
  edit owner: Comparer,
) -> Ahead {
  runs = parallel.filled_by(guesses.size, k => {
    var comparer = Comparer(program)
    stop = guesses.get(k + 1)?.start else edited.size
    items = compare_run(edit comparer, program, rows, edited, guesses[k], stop)
    (items, comparer.into_replacements())
  })

  var ahead = Ahead {}
  for (items, replacements) in take runs {
    shift = owner.add_replacements(replacements)
    for item in items {
      revision = Revision { ..item.revision, replacements: item.revision.replacements.moved(shift) }
      ahead.items.push(Compared { guess: item.guess, revision })
    }
  }

  ahead
}

// Goes on until an item isn't the one that came next before, or has more than its values changed.
fn compare_run(
  edit comparer: Comparer,
  program: Program,
  rows: Rows,
  edited: [u8],
  first: Guess,
  stop: Int,
) -> List<Compared> {
  var items = List<Compared>(), guess = copy first
  while guess.start < stop {
    revision = comparer.compare(program, rows, guess.row, edited, guess.start) else break
    items.push(Compared { guess, revision })

    var cursor = Cursor { at: revision.end, closer: ']', count: 1 }
    if not (cursor.next(edited) catch _ { false }) { break }
    guess = Guess { start: cursor.at, row: rows.skip_hidden(rows.next_item(guess.row)) else break }
  }

  items
}

// Returns what was found for this row at this offset. The offsets can't go down from call to call.
pub fn Ahead.find(edit self, guess: Guess) -> Revision? {
  claim if result is some(revision) { @items.has(Compared { guess, revision }) }

  while @next < @items.size and @items[@next].guess.start < guess.start { @next += 1 }
  item = try @items.get(@next)
  if item.guess == guess { item.revision } else { none }
}
