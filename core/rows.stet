// Says where objects are in the menu and the view, for running backward. The side record only has
// their sizes, so an object's items get their rows when it's opened, and most are never opened.

import ./bytecode { Program }
import ./identity { Identity, identity_of }
import ./keys
import ./side { Header, Records, Side }
import ./span { Span, absent }
import ./values

pub type Rows {
  program: read Program,
  pub readonly side: read Side,
  pub readonly view: [u8],
  // Row 0 is the whole menu. An object's items are next to each other, in the menu's order.
  pub readonly all: List<Row>,
  // The rows of some lists whose keys are only unique in them, and the first row of each such list.
  listed_items: Map<Identity<Int>, Int> = Map(),
  listed_firsts: Set<Int> = Set(),
}
  claim every id, row in @listed_items { @has_key(row, id.key) }
  claim @all.size > 0 and @all[0].parent == 0 and not @all[0].is_hidden
  claim every row in 1..@all.size { 0 <= @all[row].parent < row }
  claim every row, owner in @all {
    owner.items == absent or row < owner.items.start <= owner.items.end <= @all.size
  }

// Opening an object adds rows, and changes nothing about the others but where its items are.
pub spec fn extends(after: [Row], before: [Row]) -> Bool {
  before.size <= after.size and every row in 0..before.size {
    after[row] == Row { ..before[row], items: after[row].items }
      and (before[row].items == absent or after[row].items == before[row].items)
  }
}

pub spec fn is_shown(all: [Row], row: Int) -> Bool { all.get(row)?.is_hidden == false }

pub data Row {
  routine: u32,
  // Whether a filter hides it.
  is_hidden: Bool = false,
  // The row of the object that has this one's list.
  parent: Int = 0,
  // Where its record is.
  part: u32 = 0,
  record: Int = 0,
  menu: Span,
  // A hidden row's view is an empty span at the start of the list that it's missing from.
  view: Span,
  // The rows of its items, which is `absent` until it's opened.
  items: Span = absent,
}

// An object of an edited view, as the owner of its lists.
pub type Parent =
  | row(Int)
  // A new item has no row, so it's known by how many the edit has added, counting itself.
  | added(Int)

pub fn Rows.new(program: Program, side: Side, view: [u8]) -> Rows {
  header = side.parts[0].header(0)
  menu = Span { start: side.parts[0].layouts.gap(header.gap).size, end: header.menu_size }
  Rows {
    program,
    side,
    view,
    all: [Row { routine: 0, menu, view: Span { start: 0, end: view.size } }],
  }
}

pub fn Rows.records(self, row: Int) -> read Records { @side.parts[@all[row].part] }

fn Rows.header(self, row: Int) -> Header { @records(row).header(@all[row].record) }

// Returns the comma and the spaces before an item, or what comes before the whole menu.
pub fn Rows.gap(self, row: Int) -> [u8] { @records(row).layouts.gap(@header(row).gap) }

pub fn Rows.shape(self, row: Int) -> List<u8> { @records(row).layouts.shape(@header(row).shape) }

// Returns where the row's record has its hidden values and lists, or its text if it's hidden.
pub fn Rows.contents(self, row: Int) -> Span {
  side.contents(@all[row].record, @header(row), @program.routines[@all[row].routine].field_count)
}

// Whether a shown object has a field that its plan doesn't show. Its items' fields don't count.
pub fn Rows.has_hidden_field(self, row: Int) -> Bool {
  var rest = @contents(row)
  @records(row).next_hidden(edit rest) is not none
}

// Returns where a field of a shown object is in the view, or `absent`.
pub fn Rows.field(self, row: Int, register: Int) -> Span {
  field = @records(row).field(@all[row].record, register)
  if field.size == 0 { absent } else { field.in_view(@all[row].view.start) }
}

// Gives rows to a shown object's items, unless they have them, and returns those.
pub fn Rows.open(edit self, parent: Int) -> Span {
  claim extends(@all, old @all) and result == @all[parent].items and result != absent

  owner = @all[parent]
  if owner.items != absent { return owner.items }

  first = @all.size
  origin = owner.menu.start - @gap(parent).size
  records = @side.parts[owner.part]
  var rest = @contents(parent)
  while records.next_list(edit rest) is some((routine, items)) {
    invariant (old @all).is_prefix_of(@all)
    decreases max(rest.end - rest.start, 0)

    field = records.field(owner.record, @program.routines[routine].list_register)
    view_start = owner.view.start + field.view_offset
    var list = OpenList {
      routine: u32(routine),
      parent,
      view_start,
      in_view: view_start + 1,
      in_menu: origin + field.menu_offset + 1,
    }

    @add_items(edit list, owner.part, items)
  }

  @all[parent].items = Span { start: first, end: @all.size }
  @all[parent].items
}

// A list whose items are being given rows, and where the next one is.
data OpenList { routine: u32, parent: Int, view_start: Int, in_view: Int, in_menu: Int }

fn Rows.add_items(edit self, edit list: OpenList, part: u32, items: Span) {
  proved require 0 <= list.parent < @all.size
  claim (old @all).is_prefix_of(@all) and list.parent == old list.parent

  records = @side.parts[part]
  var record = items.start
  while record < items.end {
    header = records.header(record)
    if header.is_link() {
      // allow(may-not-terminate): only the first part has links.
      @add_items(edit list, header.gap, @side.parts[header.gap].all())
    } else {
      view_start = if header.is_hidden() { list.view_start } else { list.in_view }
      gap_size = records.layouts.steps[header.gap].text.size() - 1
      @all.push(Row {
        routine: list.routine,
        is_hidden: header.is_hidden(),
        parent: list.parent,
        part,
        record,
        menu: Span { start: list.in_menu + gap_size, end: list.in_menu + header.menu_size },
        view: Span { start: view_start, end: view_start + header.view_size },
      })

      list.in_menu += header.menu_size
      list.in_view += header.view_size + Int(not header.is_hidden())
    }

    record += header.record_size
  }
}

// Returns the first item of one of an open object's lists.
pub fn Rows.first_item(self, parent: Int, routine: Int) -> Int? {
  claim if result is some(first) {
    @all[parent].items.has(first) and @all[first].routine == routine
  }

  claim every row in @all[parent].items.start..(result else @all[parent].items.end) {
    @all[row].routine != routine
  }

  items = @all[parent].items
  items.start + try @all[items.start..items.end].find_where(item => item.routine == routine)
}

// The same for an object that may not be open yet.
pub inline fn Rows.open_list(edit self, parent: Int, routine: Int) -> Int? {
  claim extends(@all, old @all)

  _ = @open(parent)
  @first_item(parent, routine)
}

// Returns the item that follows this one in its list.
pub inline fn Rows.next_item(self, row: Int) -> Int? {
  item = @all[row]
  next = try @all.get(row + 1)
  if next.parent == item.parent and next.routine == item.routine { row + 1 } else { none }
}

// Returns the first shown item of a list, starting at this one.
pub inline fn Rows.skip_hidden(self, start: Int?) -> Int? {
  claim if result is some(shown) { 0 <= shown < @all.size and not @all[shown].is_hidden }

  var row = try start
  while @all[row].is_hidden { row = try @next_item(row) }
  row
}

// Returns the text of an item's key.
pub fn Rows.key(self, row: Int) -> [u8] {
  item = @all[row]
  key = @program.routines[item.routine].key else panic("an item's routine has a key")
  if not item.is_hidden { return @field(row, key.register).of(@view) }

  offset = @records(row).field(item.record, key.register).menu_offset
  @hidden_key_at(row, item.menu.start - @gap(row).size + offset)
}

// Returns the key at an offset of the menu that's inside a hidden item.
fn Rows.hidden_key_at(self, row: Int, offset: Int) -> [u8] {
  keys.text_at(@contents(row).of(@records(row).bytes), offset - @all[row].menu.start)
}

// Returns the innermost object around an offset of the menu, but doesn't look into a hidden one.
fn Rows.find_offset(edit self, offset: Int) -> Int {
  claim extends(@all, old @all) and 0 <= result < @all.size
  claim result == 0 or @all[result].menu.has(offset)

  var row = 0
  while not @all[row].is_hidden and @program.routines[@all[row].routine].has_lists {
    items = @open(row)
    row = items.start + (item_around(@all[items.start..items.end], offset) else break)
  }

  row
}

spec fn are_in_order(items: [Row]) -> Bool {
  every j in 0..items.size {
    items[j].menu.start <= items[j].menu.end
      and every i in 0..j { items[i].menu.end <= items[j].menu.start }
  }
}

// Items are much alike in size, so the search starts where this one would be if they were equal.
fn item_around(items: [Row], offset: Int) -> Int? {
  claim terminates
  claim if result is some(found) { 0 <= found < items.size and items[found].menu.has(offset) }
  claim if are_in_order(items) and result is none { not items.any(item => item.menu.has(offset)) }

  all = Span { start: (try items.first()).menu.start, end: items[items.size - 1].menu.end }
  if not all.has(offset) { return none }

  var low = Int(i128(offset - all.start) * i128(items.size) / i128(all.size())), high = low + 1
  while offset < items[low].menu.start { low = max(low - (high - low), 0) }
  while offset >= items[high - 1].menu.end { high = min(high + (high - low), items.size) }
  found = low + items[low..high].partition_point(item => item.menu.end <= offset)
  if offset < items[found].menu.start { none } else { found }
}

// Whether the row's key has this canonical form.
pub spec fn Rows.has_key(self, row: Int, form: [u8]) -> Bool {
  0 <= row < @all.size and @key(row) returns _ and values.form_of(@key(row)) == form
}

// Returns the old item that an edited one's key stands for, or the hidden item around it. `first`
// is the first row of the list that the edited item is in.
pub fn Rows.find_item(edit self, routine: Int, first: Int?, text: [u8], key: Span) -> Int? {
  claim extends(@all, old @all)
  claim if succeeds and result is not none { 0 <= key.start <= key.end <= text.size }
  claim if succeeds and result is some(found) {
    0 <= found < @all.size
      and (@all[found].is_hidden
        or @has_key(found, values.form_of(key.within(text)))
        or (@key(found) returns _ and values.are_same(@key(found), key.within(text))))
  }

  keys.expect_key(text, key.start)
  if @program.routines[routine].is_keyed_per_list() {
    return @find_in_list(try first, key.of(text))
  }

  @find_in_menu(routine, text, key)
}

// A list's keys are read when the first of them is looked up.
fn Rows.find_in_list(edit self, first: Int, key: [u8]) -> Int? {
  claim @all == old @all
  claim if result is some(found) { @has_key(found, values.form_of(key)) }

  Row { routine, parent, .. } = @all[first]
  wanted = identity_of(@program, routine, parent, key)
  if @listed_items.get(wanted) is some(row) { return row }
  if not @listed_firsts.add(first) { return none }

  var next: Int? = first
  while next is some(row) {
    @listed_items[identity_of(@program, routine, parent, @key(row))] = row
    next = @next_item(row)
  }

  @listed_items.get(wanted)
}

// For a routine whose keys are unique in the menu, returns the item that has this key, or the
// hidden item around it.
fn Rows.find_in_menu(edit self, routine: Int, text: [u8], key: Span) -> Int? {
  claim extends(@all, old @all)
  claim if succeeds and result is some(found) {
    0 <= found < @all.size and (@all[found].is_hidden or values.same(@key(found), key.of(text)))
  }

  table = @side.keys[routine] else panic("each such routine has a table")
  var row = 0
  _ = try table.find(text, key, at => {
    row = @find_offset(at)
    values.same(if @all[row].is_hidden { @hidden_key_at(row, at) } else { @key(row) }, key.of(text))
  })

  row
}
