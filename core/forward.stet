// Runs a program forward. One pass over the menu splits it into the view and the side record.

import hint
import ./bytecode { Program }
import ./checksum
import ./keys { Key, Pending, Repeat, Table }
import ./layouts { Layouts, StepId }
import ./recipes { Recipes }
import ./refusal { Fault }
import ./side { Field, Header, Records, Side }
import ./span { Span, absent }
import ./syntax
import ./vectors

type Machine {
  program: read Program,
  menu: [u8],
  records: Records,
  recipes: Recipes,
  // Each item is followed by a comma, until its list ends.
  view: List<u8> = [],
  // For each routine, the keys that haven't been checked for repeats yet.
  keys: List<Pending>,
  scratch: List<u8> = [],
}

internal fn run(program: Program, menu: [u8]) -> (Text, Side) {
  tested claim if succeeds {
    result.1.menu_size == menu.size and result.1.menu_checksum == checksum.of(menu)
  }

  menu_checksum = checksum.of(menu)
  var machine = Machine(program, menu, menu.size)
  (end, tables) = machine.split_menu() catch problem {
    // Keys are checked late, so one of them may have been repeated before this.
    fail machine.first_repeat() else match problem {
      Fault(fault) => fault
      Repeat(_) => panic("a repeated key is still pending")
    }
  }

  _ = machine.view.pop()
  view = (take machine.view).into_text() else panic("the machine only cuts text at ASCII marks")
  side = Side {
    menu_size: menu.size,
    menu_checksum,
    trailer: menu[end..],
    routines: program.routines,
    records: take machine.records,
    keys: tables,
  }

  (view, side)
}

// `size` is how much of the menu it will read.
fn Machine.new(program: Program, menu: [u8], size: Int) -> Machine {
  var machine = Machine {
    program,
    menu,
    records: Records { layouts: Layouts(program, :menu) },
    recipes: Recipes(program),
    keys: List.filled(program.routines.size, Pending()),
  }

  machine.view.reserve(size / 2 + 2 * vectors.width)
  machine.records.bytes.reserve(size / 2 + 2 * vectors.width)
  machine
}

// Returns the end of the menu's object, and the tables of its keys.
fn Machine.split_menu(edit self) -> (Int, List<Table?>) {
  end = @split_items(0, @records.layouts.learn_preamble(@menu), 0)
  syntax.expect_end(@menu, end)
  tables = List.filled_by(@keys.size, number => {
    is_wanted = @program.routines[number].key?.uniqueness == :within_menu
    if is_wanted { Table.of(@keys[number].keys, @menu) } else { none }
  })

  (end, tables)
}

fn Machine.first_repeat(self) -> Fault? {
  repeats = @keys.filter_map(pending => {
    _ = Table.of(pending.keys, @menu) catch repeat { return repeat.key }
    none
  })

  Fault { at: (try repeats.min_by(key => key.item_end)).start, reason: :repeated_key }
}

// Runs a routine on a list's items, from the one whose gap is at `start`, and returns the end of
// the last. The whole menu is run as a list with one item.
simd fn Machine.split_items(edit self, number: Int, first_gap: StepId, start: Int) -> Int {
  menu = @menu
  field_count = @program.routines[number].field_count
  var at = start, gap = first_gap
  while gap != 0 {
    item = Item { record: @records.start(field_count), menu: at, view: @view.size }
    at += @records.layouts.steps[gap].text.size()

    var id = layouts.members_root(number), key = absent, is_shown = true
    loop {
      known = @records.layouts.known(id, menu, at)
      id = if known != 0 { known } else { @learn(id, at) }
      step = @records.layouts.steps[id]
      at += step.text.size()
      if step.kind == :end { break }
      if step.kind == :list {
        // allow(may-not-terminate): it only goes as deep as the lens's plan does.
        at = @split_list(id, item, at)
        continue
      }

      value = Span { start: at, end: vectors.skip_value(menu, at) }
      at = value.end
      if step.is_key { key = value }
      if step.is_tested {
        is_shown &= @program.passes_all(number, step.register, value.of(menu))
      }

      if step.kind == :hidden {
        @records.add_hidden(menu, value)
      } else {
        vectors.append(edit @view, @recipes.joints, @recipes.all[id].joint)
        @records.put_field(
          item.record,
          step.register,
          item.field(@view.size, value.size(), value.start),
        )
        vectors.append(edit @view, menu, value)
      }
    }

    if number != 0 { @add_key(number, key, @object_start(item, gap), at) }

    recipe = @recipes.all[id]
    var view_size = 0
    if is_shown and not recipe.fails_filter {
      if recipe.address is none { @put_in_order(item, recipe.moves) }
      vectors.append(edit @view, @recipes.joints, recipe.joint)
      view_size = @view.size - 1 - item.view
    } else {
      @view.truncate(item.view)
      @records.hide(item.record, field_count, menu[@object_start(item, gap)..at])
    }

    record_size = @records.bytes.size - item.record
    @records.put_header(item.record, Header {
      shape: id,
      gap,
      record_size,
      view_size,
      menu_size: at - item.menu,
    })

    gap = if number == 0 { 0 } else { @records.layouts.next_item(number, false, menu, at) }
  }

  at
}

// Where an object starts in each of the three. In the menu, that's where its gap does.
data Item { record: Int, menu: Int, view: Int }

inline fn Item.field(self, in_view: Int, size: Int, in_menu: Int) -> Field {
  Field { view_offset: in_view - @view, size, menu_offset: in_menu - @menu }
}

inline fn Machine.object_start(self, item: Item, gap: StepId) -> Int {
  item.menu + @records.layouts.gap(gap).size
}

fn Machine.learn(edit self, from: StepId, at: Int) -> StepId {
  hint.no_inline()
  id = @records.layouts.learn(@program, from, @menu, at)
  if id >= @recipes.all.size { @recipes.catch_up(@program, @records.layouts) }
  id
}

// Splits the list whose opening bracket is just before `start`, and returns the end of its last
// item.
inline fn Machine.split_list(edit self, id: StepId, owner: Item, start: Int) -> Int {
  number = @records.layouts.steps[id].item_routine
  register = @records.layouts.steps[id].register
  vectors.append(edit @view, @recipes.joints, @recipes.all[id].joint)
  view_start = @view.size
  @view.push('[')
  records_start = @records.start_list()

  var end = start
  gap = @records.layouts.next_item(number, true, @menu, start)
  if gap != 0 {
    end = @split_items(number, gap, start)
    @records.end_list(records_start)
    @view.truncate(max(@view.size - 1, view_start + 1))
    if @program.routines[number].key?.uniqueness == :within_list { @keys[number].finish(@menu) }
  }

  @view.push(']')
  @records.put_field(
    owner.record,
    register,
    owner.field(view_start, @view.size - view_start, start - 1),
  )
  end
}

inline fn Machine.add_key(edit self, number: Int, key: Span, item_start: Int, item_end: Int) {
  if key == absent { fail Fault { at: item_start, reason: :no_key } }
  if not keys.can_start_key(@menu[key.start]) { fail Fault { at: key.start, reason: :bad_key } }
  @keys[number].add(Key { hash: keys.hash(@menu, key), start: key.start, item_end })
}

// Writes the view's last object again, with its fields in the view's order.
simd fn Machine.put_in_order(edit self, item: Item, moves: Span) {
  @scratch.clear()
  vectors.append(edit @scratch, @view, Span { start: item.view, end: @view.size })
  @scratch.extend([u8(0); vectors.width])
  @view.truncate(item.view)
  for move in @recipes.moves[moves.start..moves.end] {
    vectors.append(edit @view, @recipes.joints, move.joint)
    field = @records.field(item.record, move.register)
    @records.put_field(item.record, move.register, Field {
      ..field,
      view_offset: @view.size - item.view,
    })

    vectors.append(edit @view, @scratch, field.in_view(0))
  }
}
