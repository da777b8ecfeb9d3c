// Runs a program forward. One pass over the menu splits it into the view and the side record.

import ./bytecode { Program }
import ./checksum
import ./keys { Key, Pending, Repeat, Table }
import ./layouts { Layouts, StepId }
import ./quick_forward { Runner }
import ./recipes { Recipes }
import ./refusal { Fault }
import ./side { Field, Header, Records, Side }
import ./span { Span, absent }
import ./syntax
import ./vectors

type Machine {
  program: read Program,
  menu: [u8],
  records: Records,
  recipes: Recipes,
  // Each item is followed by a comma, until its list ends.
  view: List<u8> = [],
  // For each routine, the keys that haven't been checked for repeats yet.
  keys: List<Pending>,
  runner: Runner,
}

internal fn run(program: Program, menu: [u8]) -> (Text, Side) {
  tested claim if succeeds {
    result.1.menu_size == menu.size and result.1.menu_checksum == checksum.of(menu)
  }

  menu_checksum = checksum.of(menu)
  var machine = Machine(program, menu, menu.size)
  (end, tables) = machine.split_menu() catch problem {
    // Keys are checked late, so one of them may have been repeated before this.
    fail machine.first_repeat() else match problem {
      Fault(fault) => fault
      Repeat(_) => panic("a repeated key is still pending")
    }
  }

  _ = machine.view.pop()
  view = (take machine.view).into_text() else panic("the machine only cuts text at ASCII marks")
  side = Side {
    menu_size: menu.size,
    menu_checksum,
    trailer: menu[end..],
    routines: program.routines,
    records: take machine.records,
    keys: tables,
  }

  (view, side)
}

// `size` is how much of the menu it will read.
fn Machine.new(program: Program, menu: [u8], size: Int) -> Machine {
  var machine = Machine {
    program,
    menu,
    records: Records { layouts: Layouts(program, :menu) },
    recipes: Recipes(program),
    runner: Runner(program),
    keys: List.filled(program.routines.size, Pending()),
  }

  machine.view.reserve(size / 2)
  machine.records.bytes.reserve(size / 2)
  machine
}

// Returns the end of the menu's object, and the tables of its keys.
fn Machine.split_menu(edit self) -> (Int, List<Table?>) {
  end = @split_object(0, @records.layouts.preamble(@menu), 0)
  syntax.expect_end(@menu, end)
  tables = List.filled_by(@keys.size, number => {
    is_wanted = @program.routines[number].key?.uniqueness == :within_menu
    if is_wanted { Table.of(@keys[number].keys, @menu) } else { none }
  })

  (end, tables)
}

fn Machine.first_repeat(self) -> Fault? {
  repeats = @keys.filter_map(pending => {
    _ = Table.of(pending.keys, @menu) catch repeat { return repeat.key }
    none
  })

  Fault { at: (try repeats.min_by(key => key.item_end)).start, reason: :repeated_key }
}

// Runs a routine on the object whose gap is at `start`, and returns its end.
fn Machine.split_object(edit self, number: Int, gap: StepId, start: Int) -> Int {
  field_count = @program.routines[number].field_count
  item = Item { record: @records.start(field_count), menu: start, view: @view.size }
  brace = start + @records.layouts.gap(gap).size
  var at = brace + 1, id = layouts.members_root(number), key = absent, is_shown = true
  loop {
    id = @records.layouts.next(@program, id, @menu, at)
    @recipes.catch_up(@program, @records.layouts)
    step = @records.layouts.steps[id]
    at += step.text.size()
    if step.kind == :end { break }

    @view.extend(@recipes.all[id].joint.of(@recipes.joints))
    value = Span { start: at, end: at }
    in_view = @view.size
    if step.kind == :list {
      // allow(may-not-terminate): it only goes as deep as the lens's plan does.
      end = @split_list(step.item_routine, at)
      @records.put_field(
        item.record,
        step.register,
        item.field(in_view, @view.size - in_view, at - 1),
      )
      at = end
      continue
    }

    at = vectors.skip_value(@menu, at)
    text = @menu[value.start..at]
    if step.is_key { key = Span { start: value.start, end: at } }
    if step.is_tested { is_shown &= @program.passes_all(number, step.register, text) }
    if step.kind == :hidden {
      @records.add_hidden(text)
    } else {
      @records.put_field(item.record, step.register, item.field(in_view, text.size, value.start))
      @view.extend(text)
    }
  }

  if number != 0 { @add_key(number, key, brace, at) }

  recipe = @recipes.all[id]
  var view_size = 0
  if is_shown and not recipe.fails_filter {
    if recipe.address is none { @put_in_order(item, recipe.moves) }
    @view.extend(recipe.joint.of(@recipes.joints))
    view_size = @view.size - 1 - item.view
  } else {
    @view.truncate(item.view)
    @records.hide(item.record, field_count, @menu[brace..at])
  }

  record_size = @records.bytes.size - item.record
  @records.put_header(item.record, Header {
    shape: id,
    gap,
    record_size,
    view_size,
    menu_size: at - start,
  })

  at
}

// Where an object starts in each of the three. In the menu, that's where its gap does.
data Item { record: Int, menu: Int, view: Int }

inline fn Item.field(self, in_view: Int, size: Int, in_menu: Int) -> Field {
  Field { view_offset: in_view - @view, size, menu_offset: in_menu - @menu }
}

// Splits the list whose opening bracket is just before `start`, and returns the end of its last
// item.
fn Machine.split_list(edit self, number: Int, start: Int) -> Int {
  @view.push('[')
  records_start = @records.start_list()
  end = @split_items(number, start)
  @records.end_list(records_start)
  if @view.last() == ',' { _ = @view.pop() }
  @view.push(']')
  if @program.routines[number].key?.uniqueness == :within_list { @keys[number].finish(@menu) }
  end
}

// Runs of items go to the quick loop, and each one that it stops at is split here.
fn Machine.split_items(edit self, number: Int, start: Int) -> Int {
  var at = start
  loop {
    if @runner.suits(number) {
      @recipes.catch_up(@program, @records.layouts)
      @runner.catch_up(@program, @records.layouts, @recipes)
      at = @runner.run(
        @program,
        @recipes,
        number,
        at == start,
        @menu,
        at,
        edit @view,
        edit @records.bytes,
        edit @keys,
      )
    }

    gap = @records.layouts.next_item(number, at == start, @menu, at) else return at
    end = @split_object(number, gap, at)
    @runner.note_size(number, end - at)
    at = end
  }
}

fn Machine.add_key(edit self, number: Int, key: Span, item_start: Int, item_end: Int) {
  if key == absent { fail Fault { at: item_start, reason: :no_key } }
  @keys[number].add(Key {
    hash: keys.hash(@menu, key.start, key.size()),
    start: key.start,
    item_end,
  })
}

// Writes the view's last object again, with its fields in the view's order.
fn Machine.put_in_order(edit self, item: Item, moves: Span) {
  values = @view.split_off(item.view)
  for move in @recipes.moves[moves.start..moves.end] {
    @view.extend(move.joint.of(@recipes.joints))
    field = @records.field(item.record, move.register)
    @records.put_field(item.record, move.register, Field {
      ..field,
      view_offset: @view.size - item.view,
    })

    @view.extend(field.in_view(0).of(values))
  }
}
