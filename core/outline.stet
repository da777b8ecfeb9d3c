// Lists the objects of a menu or an edited view, so that a merge can compare each across texts.
// Unlike the side record's rows, it has the items that are inside a hidden item.

import ./bytecode { Document, Instruction, Program, Routine }
import ./identity { Identity, identity_of }
import ./pointer
import ./span { Span, absent }
import ./syntax { Cursor }
import ./values
import ./vectors
import ./writer

// Stands for the same object in all the outlines that share a `Numbering`.
internal type Id = Int

// The whole document.
internal const root: Id = 0

internal type Numbering { ids: Map<Identity<Id>, Id> = Map() }

internal fn Numbering.new() -> Numbering { Numbering {} }

// The ids so far are those below this.
internal fn Numbering.count(self) -> Int { @ids.size + 1 }

internal data Object {
  routine: Int,
  // The object that has this one's list. The root is its own.
  owner: Id,
  // Where it is in the text, and where its registers are among the outline's.
  start: Int,
  first_register: Int,
  // How many shown items come before it in its list.
  position: Int,
  // Whether a filter hides it, or an item around it.
  is_hidden: Bool = false,
  // The items of all its lists, in order.
  items: List<Id> = [],
}

internal type Outline {
  program: read Program,
  text: [u8],
  // Where each member is in the text. It's `absent` if it's missing, or is a null in place of a
  // mapped list or an ungrouped object.
  registers: List<Span>,
  // Indexed by id.
  objects: List<Object?> = [],
}

// The machine has to have accepted the text.
internal fn Outline.new(
  program: Program,
  document: Document,
  text: [u8],
  edit numbering: Numbering,
) -> Outline {
  from program, text

  var reader = Reader { program, document, text }
  _ = reader.read_object(0, 0, 0, syntax.skip_preamble(text)) catch _ {
    panic("the machine has accepted the text")
  }

  // A key can come after its object's lists, so ids are only given once all has been read.
  var outline = Outline { program, text, registers: take reader.registers }, ids = List<Id>()
  for object in take reader.objects {
    if ids.is_empty() {
      outline.objects.push(object)
      ids.push(root)
    } else {
      ids.push(outline.add_item(Object { ..object, owner: ids[object.owner] }, edit numbering))
    }
  }

  outline
}

fn Outline.add_item(edit self, take item: Object, edit numbering: Numbering) -> Id {
  key = @program.routines[item.routine].key else panic("an item's routine has a key")
  key_text = @registers[item.first_register + key.register].of(@text)
  identity = identity_of(@program, item.routine, item.owner, key_text)
  id = copy numbering.ids.get_or_insert(identity, numbering.count())
  edit owner = @objects[item.owner] else panic("an object comes before its items")
  owner.items.push(id)
  item.is_hidden |= owner.is_hidden
  @objects.grow_to(id + 1, none)
  @objects[id] = item
  id
}

// Returns an object, whether it's shown or hidden.
internal fn Outline.find(self, id: Id) -> read Object? { try @objects.get(id) }

internal fn Outline.object(self, id: Id) -> read Object {
  @find(id) else panic("the outline has the object")
}

// Returns the instructions of an object's view block, with those of its groups.
internal fn Outline.view_code(self, id: Id) -> [Instruction] {
  routine = @program.routines[@object(id).routine]
  @program.code[routine.view..routine.end]
}

internal fn Outline.shows(self, id: Id) -> Bool { @find(id)?.is_hidden == false }

// Returns the object whose list shows this item, or none if the view doesn't have the item.
internal fn Outline.place(self, id: Id) -> Id? {
  if @shows(id) { @find(id)?.owner } else { none }
}

// Returns the text of a value or a list. It's empty if the view lacks the field, or its object.
internal fn Outline.field(self, id: Id, register: Int) -> [u8] {
  match @find(id) {
    some(object) if not object.is_hidden => @registers[object.first_register + register].of(@text)
    else => absent.of(@text)
  }
}

internal fn Outline.has(self, id: Id, register: Int) -> Bool { not @field(id, register).is_empty() }

// Returns the items of one of an object's lists, including the hidden ones.
internal fn Outline.items(self, owner: Id, routine: Int) -> List<Id> {
  object = @find(owner) else return []
  object.items.filter(id => @find(id)?.routine == routine)
}

Outline is writer.Source {
  fn value_of(self, id: Id, register: Int) -> [u8] { @field(id, register) }

  fn shows_list(self, owner: Id, register: Int) -> Bool { @has(owner, register) }

  fn shown_items(self, owner: Id, routine: Int) -> List<Id> {
    @items(owner, routine).filter(id => @shows(id))
  }
}

// Returns an item as the view has it, or none if it's missing or hidden.
internal fn Outline.item_view(self, id: Id) -> Text? {
  claim (result is not none) == @shows(id)

  if @shows(id) { writer.object(@program, self, @object(id).routine, id) } else { none }
}

// The same for one of an object's fields or lists.
internal fn Outline.member_view(self, id: Id, member: Instruction) -> Text? {
  writer.member(@program, self, id, member)
}

// Returns a shown object's path in the view. `pointer.explain` would read the text again for each.
internal fn Outline.path(self, id: Id) -> Text {
  if id == root { return "" }

  item = @object(id)
  list = @view_code(item.owner)
      .first_where(member => member.opcode == :list and member.operand == item.routine)
    else panic("an item's owner has its list")

  // allow(may-not-terminate): it only goes as deep as the lens's plan does.
  "{@member_path(item.owner, list)}/{item.position}"
}

// Returns the path that a member of an object's view has, or would have if it weren't missing.
internal fn Outline.member_path(self, id: Id, member: Instruction) -> Text {
  is_in_group = member.block != @program.routines[@object(id).routine].view

  // A group's instruction is just before its block.
  outer = if is_in_group { @member_path(id, @program.code[member.block - 1]) } else { @path(id) }
  outer + pointer.step(@program.names[member.name].text)
}

// A name comes with the address of its block, which tells an ungrouped object's fields from others.
internal data HiddenField { name: (Int, List<u8>), value: [u8] }

// Returns the fields that the plan doesn't show of a menu's object, sorted by name.
internal fn Outline.hidden_fields(self, id: Id) -> List<HiddenField> {
  object = @object(id)
  var fields = @hidden_in(@program.routines[object.routine].menu, object, object.start) catch _ {
    panic("the object has been read before")
  }

  fields.sort_by(field => (field.name.0, field.name.1[..]))
  fields
}

fn Outline.hidden_in(self, block: Int, object: Object, start: Int) -> List<HiddenField> {
  var cursor = Cursor.in_object(@text, start), fields = List<HiddenField>()
  while cursor.next(@text) {
    name = cursor.name.of(@text)
    at = cursor.at
    address = @program.find_shown(block, name) else {
      cursor.at = vectors.skip_value(@text, at)
      fields.push(HiddenField {
        name: (block, values.unescaped(name)),
        value: @text[at..cursor.at],
      })

      continue
    }

    instruction = @program.code[address]
    span = @registers[object.first_register + instruction.register]
    cursor.at = if span == absent { at + "null".size } else { span.end }

    // allow(may-not-terminate): it only goes as deep as the lens's plan does.
    if instruction.opcode == :object and span != absent {
      fields += @hidden_in(address + 1, object, at)
    }
  }

  fields
}

// Until the objects have ids, each one's `owner` is an index of `objects`.
type Reader {
  program: read Program,
  document: Document,
  text: [u8],
  objects: List<Object> = [],
  registers: List<Span> = [],
}

// Returns the object's end, and whether it passes its filters.
fn Reader.read_object(
  edit self,
  number: Int,
  owner: Int,
  position: Int,
  start: Int,
) -> (Int, Bool) {
  routine = @program.routines[number]
  (index, first_register) = (@objects.size, @registers.size)
  @objects.push(Object { routine: number, owner, start, first_register, position })
  @registers.grow_by(routine.register_count, absent)

  // allow(may-not-terminate): it only goes as deep as the lens's plan does.
  end = @read_block(routine.block(@document), index, start)
  is_shown = @document == :view or @passes_filters(routine, first_register)
  @objects[index].is_hidden = not is_shown
  (end, is_shown)
}

fn Reader.passes_filters(self, routine: Routine, first_register: Int) -> Bool {
  @program.tests_of(routine).all(test => {
    @program.passes(test, @registers[first_register + test.register].of(@text))
  })
}

fn Reader.read_block(edit self, block: Int, index: Int, start: Int) -> Int {
  var cursor = Cursor.in_object(@text, start)
  while cursor.next(@text) {
    cursor.at = match @program.find_member(block, cursor.name.of(@text)) {
      some(address) => @read_member(address, index, cursor.at)
      none => vectors.skip_value(@text, cursor.at)
    }
  }

  cursor.at
}

fn Reader.read_member(edit self, address: Int, index: Int, start: Int) -> Int {
  instruction = @program.code[address]
  end = match instruction.opcode {
    :object | :list if syntax.peek(@text, start) == 'n' => return start + "null".size
    :object => @read_block(address + 1, index, start)
    :list => @read_list(instruction.operand, index, start)
    else => vectors.skip_value(@text, start)
  }

  @registers[@objects[index].first_register + instruction.register] = Span { start, end }
  end
}

fn Reader.read_list(edit self, routine: Int, owner: Int, start: Int) -> Int {
  var cursor = Cursor.in_list(@text, start), shown_count = 0
  while cursor.next(@text) {
    (end, is_shown) = @read_object(routine, owner, shown_count, cursor.at)
    shown_count += Int(is_shown)
    cursor.at = end
  }

  cursor.at
}
