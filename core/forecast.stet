// An edited item usually follows the one that it followed before, and then its key isn't needed.

import ./rows { Rows, is_shown }

// How far an edited list has got through the old one.
internal type Forecast {
  // The shown row that used to follow the last old item so far.
  internal readonly next: Int?,
  // How many items in a row haven't been that one.
  surprise_count: Int = 0,
}

// `first` is the old list's first row.
internal inline fn Forecast.new(rows: Rows, first: Int?) -> Forecast {
  claim result.next is not some(row) or is_shown(rows.all, row)

  Forecast { next: rows.skip_hidden(first) }
}

// Returns the row to try for the next item. After two surprises, that's more likely to be a waste.
internal inline fn Forecast.guess(self) -> Int? {
  if @surprise_count < 2 { @next } else { none }
}

// Moves past an item, given its row if it's an old one.
internal inline fn Forecast.follow(edit self, rows: Rows, row: Int?) {
  claim @next == old @next or @next is not some(next) or is_shown(rows.all, next)

  @surprise_count = if row == @next { 0 } else { @surprise_count + 1 }
  if row is some(known) { @next = rows.skip_hidden(rows.next_item(known)) }
}
