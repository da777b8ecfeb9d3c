// Runs a program forward. One pass over the menu splits it into the view and the side record.
//
// A long list is cut into parts for several cores, at places that look like the gap between two of
// its items. That's only a guess, so a part is used only if the items before it end exactly there.

import parallel
import ./bytecode { Program }
import ./checksum
import ./keys { Key, Pending, Repeat, Table }
import ./layouts { Layouts, StepId, gap_root }
import ./quick_forward { Runner }
import ./recipes { Recipes }
import ./refusal { Fault }
import ./side { Field, Header, Records, Side }
import ./span { Span, absent }
import ./syntax
import ./texts { Builder }
import ./vectors

type Machine {
  program: read Program,
  menu: [u8],
  records: Records,
  recipes: Recipes,
  // Each item is followed by a comma, until its list ends.
  view: Builder,
  // For each routine, the keys that haven't been checked for repeats yet.
  keys: List<Pending>,
  runner: Runner,
  // The records of the parts that it has taken in.
  parts: List<Records> = [],
  // Once a list is this long, the rest is cut into parts. A part's own machine has none.
  long_list_size: Int?,
}

// Below this, the threads would cost more than they save.
const usual_long_list_size = 256 << 10

internal fn run(
  program: Program,
  menu: [u8],
  long_list_size: Int = usual_long_list_size,
) -> (Text, Side) {
  claim if succeeds {
    result.1.menu_size == menu.size and result.1.menu_checksum == checksum.of(menu)
  }

  var machine = Machine(program, menu, min(menu.size, max_part_size), long_list_size)
  (end, tables, menu_checksum) = machine.split_menu() catch problem {
    // Keys are checked late, so one of them may have been repeated before this.
    fail machine.first_repeat() else match problem {
      Fault(fault) => fault
      Repeat(_) => panic("a repeated key is still pending")
    }
  }

  _ = machine.view.bytes.pop()
  view = (take machine.view).finish()
  var parts = take machine.parts
  parts.insert(0, take machine.records)
  side = Side {
    menu_size: menu.size,
    menu_checksum,
    trailer: menu[end..],
    routines: program.routines,
    parts,
    long_list_size,
    keys: tables,
  }

  (view, side)
}

// `size` is how much of the menu it will read.
fn Machine.new(program: Program, menu: [u8], size: Int, long_list_size: Int?) -> Machine {
  var machine = Machine {
    program,
    menu,
    records: Records { layouts: Layouts(program, :menu) },
    recipes: Recipes(program),
    runner: Runner(program),
    view: Builder(size / 2),
    long_list_size,
    keys: List.filled(program.routines.size, Pending()),
  }

  machine.records.bytes.reserve(size / 2)
  machine
}

// Returns the end of the menu's object, the tables of its keys, and its checksum.
fn Machine.split_menu(edit self) -> (Int, List<Table?>, u64) {
  menu = @menu
  end = @split_object(0, @records.layouts.preamble(menu), 0)
  syntax.expect_end(menu, end)
  if @parts.is_empty() { return (end, @key_tables(), checksum.of(menu)) }

  (tables, menu_checksum) = parallel.both_complete(() => @key_tables(), () => checksum.of(menu))
  (end, tables, menu_checksum)
}

fn Machine.key_tables(self) -> List<Table?> {
  claim if succeeds {
    every number, pending in @keys {
      if @program.routines[number].key?.uniqueness == :within_menu {
        keys.are_distinct(pending.keys, @menu)
      }
    }
  }

  List.filled_by(@keys.size, number => {
    is_wanted = @program.routines[number].key?.uniqueness == :within_menu
    if is_wanted { Table.of(@keys[number].keys, @menu) } else { none }
  })
}

fn Machine.first_repeat(self) -> Fault? {
  repeats = @keys.filter_map(pending => {
    _ = Table.of(pending.keys, @menu) catch repeat { return repeat.key }
    none
  })

  Fault { at: (try repeats.min_by(key => key.item_end)).start, reason: :repeated_key }
}

// Runs a routine on the object whose gap is at `start`, and returns its end.
fn Machine.split_object(edit self, number: Int, gap: StepId, start: Int) -> Int {
  claim if succeeds { result > start }

  field_count = @program.routines[number].field_count
  item = Item { record: @records.start(field_count), menu: start, view: @view.size() }
  brace = start + @records.layouts.gap(gap).size
  var at = brace + 1, id = layouts.members_root(number), key = absent, is_shown = true
  loop {
    invariant at > start
    decreases max(@menu.size - at + 1, 0)

    spec previous = at
    id = @records.layouts.next(@program, id, @menu, at)
    @recipes.catch_up(@program, @records.layouts)
    step = @records.layouts.steps[id]
    at += step.text.size()
    if step.kind == :end { break }

    @view.bytes.extend(@recipes.all[id].joint.of(@recipes.joints))
    value = Span { start: at, end: at }
    in_view = @view.size()
    if step.kind == :list {
      // allow(may-not-terminate): it only goes as deep as the lens's plan does.
      end = @split_list(step.item_routine, at)
      @records.put_field(
        item.record,
        step.register,
        item.field(in_view, @view.size() - in_view, at - 1),
      )
      at = end

      // Nothing enforces a `decreases` by itself, so each pass is shown to move on.
      prove previous < at
      continue
    }

    at = vectors.skip_value(@menu, at)
    text = @menu[value.start..at]

    // The same goes for a value.
    prove previous < at
    if step.is_key { key = Span { start: value.start, end: at } }
    if step.is_tested { is_shown &= @program.passes_all(number, step.register, text) }
    if step.kind == :hidden {
      @records.add_hidden(text)
    } else {
      @records.put_field(item.record, step.register, item.field(in_view, text.size, value.start))
      @view.bytes.extend(text)
    }
  }

  if number != 0 { @add_key(number, key, brace, at) }

  recipe = @recipes.all[id]
  var view_size = 0
  if is_shown and not recipe.fails_filter {
    if recipe.address is none { @put_in_order(item, recipe.moves) }
    @view.bytes.extend(recipe.joint.of(@recipes.joints))
    view_size = @view.size() - 1 - item.view
  } else {
    @view.truncate(item.view)
    @records.hide(item.record, field_count, @menu[brace..at])
  }

  record_size = @records.bytes.size - item.record
  @records.put_header(item.record, Header {
    shape: id,
    gap,
    record_size,
    view_size,
    menu_size: at - start,
  })

  at
}

// Where an object starts in each of the three. In the menu, that's where its gap does.
data Item { record: Int, menu: Int, view: Int }

inline fn Item.field(self, in_view: Int, size: Int, in_menu: Int) -> Field {
  Field { view_offset: in_view - @view, size, menu_offset: in_menu - @menu }
}

// Splits the list whose opening bracket is just before `start`, and returns the end of its last
// item.
fn Machine.split_list(edit self, number: Int, start: Int) -> Int {
  claim if succeeds { result >= start }

  @view.bytes.push('[')
  view_start = @view.size()
  records_start = @records.start_list()
  stop = start + (@long_list_size else @menu.size)
  var end = @split_items(number, true, start, stop)
  if end >= stop {
    end = @split_in_parts(number, @seam(records_start), start, end)
  }

  @records.end_list(records_start)

  // The bracket replaces the last item's comma, if there is one.
  @view.truncate(max(@view.size() - 1, view_start))
  @view.bytes.push(']')
  if @program.routines[number].is_keyed_per_list() { @keys[number].finish(@menu) }
  end
}

// Splits items from the gap at `start` until the list ends or one reaches `stop`, and returns the
// end of the last. Runs of them go to the quick loop, and each one that it stops at is split here.
fn Machine.split_items(edit self, number: Int, is_first: Bool, start: Int, stop: Int) -> Int {
  claim if succeeds { result >= start }

  var at = start
  while at < stop {
    decreases max(stop - at, 0)

    spec previous = at
    if @runner.suits(number) {
      @recipes.catch_up(@program, @records.layouts)
      @runner.catch_up(@program, @records.layouts, @recipes)
      at = @runner.run(
        @program,
        @recipes,
        number,
        is_first and at == start,
        @menu.first_items(stop),
        at,
        edit @view.bytes,
        edit @records.bytes,
        edit @keys,
      )
    }

    gap = @records.layouts.next_item(number, is_first and at == start, @menu, at) else break
    end = @split_object(number, gap, at)
    @runner.note_size(number, end - at)
    at = end

    // Nothing enforces a `decreases` by itself, so each pass is shown to move on.
    prove previous < at
  }

  at
}

const max_part_size = 1 << 19
const parts_per_round = 16

// A run of items that another machine has split. Its view has no comma at the end.
data Part { menu: Span, view: Text, records: Records, keys: List<Pending> }
  where menu.start <= menu.end

// Splits the rest of the list that starts at `list_start` on several cores, and returns the end of
// its last item. Each round's parts are taken in while the next round's are being split.
fn Machine.split_in_parts(edit self, number: Int, seam: Seam, list_start: Int, start: Int) -> Int {
  require list_start < start <= @menu.size
  claim if succeeds { result >= start }

  (program, menu) = (@program, @menu)
  @view.reserve((@view.size() + @view.size() / 4) * menu.size.ceil_div(start))

  var at = start, covered = start, parts = List<Part?>()
  loop {
    invariant at >= start and start <= covered <= menu.size
    decreases menu.size - covered

    // The list may end anywhere, so the rounds start small, and little is wasted past its end.
    size = min((covered - list_start).ceil_div(4), max_part_size)
    next = Span { start: covered, end: min(covered + parts_per_round * size, menu.size) }
    (at, parts) = parallel.both_complete(
      () => @take_in_round(number, parts.take(), at, covered),
      () => parallel.filled_by(next.size().ceil_div(size), k => {
        from = next.start + k * size
        guess_part(program, menu, number, seam, Span {
          start: from,
          end: min(from + size, next.end),
        })
      }),
    )

    if at < covered or covered == menu.size { return at }
    covered = next.end
  }
}

// Does what `split_items` does, but uses each of the parts that it reaches.
fn Machine.take_in_round(
  edit self,
  number: Int,
  take parts: List<Part?>,
  start: Int,
  stop: Int,
) -> Int {
  claim if succeeds { result >= start }

  var at = start
  for found in take parts {
    part = found else continue
    at = @split_items(number, false, at, part.menu.start)
    if at < part.menu.start { return at }
    if at == part.menu.start { at = @take_in(part, at) }
  }

  @split_items(number, false, at, stop)
}

// The text from one item's last value to the next one's first, and where the first item ends in it.
data Seam { text: List<u8>, item_end: Int }

// Returns the seam between the list's first two items, or if it has only one, guesses it from that.
fn Machine.seam(self, first_record: Int) -> Seam {
  first = @records.header(first_record)
  layouts = @records.layouts
  ending = layouts.text_of(first.shape)
  gap = layouts.steps[gap_root(layouts.steps[first.shape].routine, false)].next
  opening = if gap == 0 {
    concat([",", layouts.text_of(first.gap)])
  } else {
    copy layouts.text_of(gap)
  }

  Seam {
    text: concat([ending, opening, layouts.text_of(layouts.first_step(first.shape))]),
    item_end: ending.size,
  }
}

// Without indentation, a seam can also appear in an inner list, which soon ends or doesn't fit.
const max_guesses = 4

// Splits the items that seem to start in a span of the menu.
fn guess_part(program: Program, menu: [u8], number: Int, seam: Seam, span: Span) -> Part? {
  var best: Part? = none, from = max(span.start - seam.item_end, 0)
  for _ in 0..max_guesses {
    searched = menu.slice(from, min(span.end + seam.text.size, menu.size)) else break
    start = from + seam.item_end + (searched.find_bytes(seam.text) else break)
    var machine = Machine(program, menu, span.size(), none)
    end = machine.split_items(number, false, start, span.end) catch _ { start }
    if end - start > (best?.menu.size() else 0) {
      _ = machine.view.bytes.pop()
      machine.records.bytes.shrink_to_fit()
      best = Part {
        menu: Span { start, end },
        view: (take machine.view).finish(),
        records: take machine.records,
        keys: take machine.keys,
      }
    }

    if end >= span.end { break }
    from = end
  }

  best
}

// Adds a part to a list whose items so far end at `at`, and returns where they end then.
fn Machine.take_in(edit self, take part: Part, at: Int) -> Int {
  // So a wrong guess can't skip or repeat any of the menu.
  proved require at == part.menu.start
  claim result == old part.menu.end

  // The view gets the part's items and one comma, or nothing if they're all hidden.
  claim @view.contents()
    == (old @view).contents()
      + if (old part).view.is_empty() { [] } else { (old part).view.bytes + [','] }

  if not part.view.is_empty() {
    @view.add(part.view)
    @view.bytes.push(',')
  }

  @parts.push(take part.records)
  @records.add_link(@parts.size)
  for number, pending in part.keys {
    for key in pending.keys { @keys[number].add(key) }
  }

  part.menu.end
}

fn Machine.add_key(edit self, number: Int, key: Span, item_start: Int, item_end: Int) {
  if key == absent { fail Fault { at: item_start, reason: :no_key } }
  @keys[number].add(Key {
    hash: keys.hash(@menu, key.start, key.size()),
    start: key.start,
    item_end,
  })
}

// Writes the view's last object again, with its fields in the view's order.
fn Machine.put_in_order(edit self, item: Item, moves: Span) {
  values = @view.split_off(item.view)
  for move in @recipes.moves[moves.start..moves.end] {
    @view.bytes.extend(move.joint.of(@recipes.joints))
    field = @records.field(item.record, move.register)
    @records.put_field(item.record, move.register, Field {
      ..field,
      view_offset: @view.size() - item.view,
    })

    @view.bytes.extend(field.in_view(0).of(values))
  }
}
