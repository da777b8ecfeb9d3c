// Makes up lenses, menus that fit them, and edits of their views.

import json { Tree }
import lenses { Plan }
import random
import ./model { Call, Condition, Mapping, empty }

pub fn plan_for(calls: [Call]) -> Plan {
  var plan = Plan()
  for call in calls {
    plan = match call {
      :show(name) => plan.show([name])
      :rename(name, new_name) => plan.rename(name, new_name)
      :group(name, members) => plan.group(name, members.map(member => member[..]))
      :ungroup(name, inner) => plan.ungroup(name, plan_for(inner))
      :map(mapping) => plan.map(
        mapping.name,
        mapping.key,
        plan_for(mapping.calls),
        if mapping.is_per_list { :within_list } else { :within_menu },
      )
      :filter(name, :between(low, high)) =>
        plan.filter(name, :at_least(low)).filter(name, :at_most(high))
      :filter(name, :equals(value)) => plan.filter(name, :equals(value.json()))
      :filter(name, :differs(value)) => plan.filter(name, :differs(value.json()))
      :preset(name, value) => plan.preset(name, value.json())
    }
  }

  plan
}

pub type Maker {
  rng: random.Rng,
  // A regular menu has longer lists, whose items nearly all have the same members.
  is_regular: Bool = false,
  // How many items the outermost lists have, if they're long.
  long_size: Int? = none,
  name_count: Int = 0,
  key_counts: Map<Text, Int> = Map(),
}

pub fn Maker.new(seed: u64) -> Maker { Maker { rng: random.new(seed) } }

pub fn Maker.regular(seed: u64) -> Maker { Maker { rng: random.new(seed), is_regular: true } }

// Its menus have enough items to fill the quick loops' buffers.
pub fn Maker.long(seed: u64, size: Int) -> Maker {
  Maker { ..Maker.regular(seed), long_size: size }
}

// Returns the calls of a plan that maps one list of dishes.
pub fn Maker.dish_calls(edit self, depth: Int, is_per_list: Bool) -> List<Call> {
  item = @item_calls(depth)
  [:map(Mapping { name: "dishes", key: "id", calls: item, is_per_list })]
}

// For an even seed, returns the calls of any plan this deep, and else those for a list of dishes.
pub fn Maker.varied_calls(edit self, seed: u64, depth: Int) -> List<Call> {
  if seed % 2 == 0 { @calls(depth, false).0 } else { @dish_calls(1, seed % 3 == 0) }
}

// Returns the calls of a plan, and the names at the top of its view.
pub fn Maker.calls(edit self, depth: Int, is_item: Bool) -> (List<Call>, List<Text>) {
  var calls = List<Call>(), names = List<Text>()
  for _ in 0..@rng.between(2, 5) {
    name = @new_name()
    match @rng.below(10) {
      0 if not names.is_empty() => {
        calls.push(:rename(names.remove(@rng.below(names.size)), name))
        names.push(name)
      }
      1 if not names.is_empty() => {
        calls.push(:group(name, names.split_off(@rng.below(names.size))))
        names.push(name)
      }
      2 if depth > 0 => {
        (inner, inner_names) = @calls(depth - 1, is_item)
        calls.push(:ungroup(name, inner))
        names += inner_names
      }
      3..=5 if depth > 0 => {
        inner = @item_calls(depth - 1)
        calls.push(:map(Mapping { name, key: "id", calls: inner, is_per_list: @rng.chance(0.3) }))
        names.push(name)
      }
      6 if is_item => {
        condition = @condition()
        calls.push(:filter(name, condition))
        if @rng.chance(0.7) { calls.push(:preset(name, @value_for(condition))) }
      }
      else => {
        calls.push(:show(name))
        names.push(name)
        if is_item and @rng.chance(0.15) { calls.push(:filter(name, @condition())) }
      }
    }
  }

  (calls, names)
}

// An item's key can come anywhere in its view, be inside another object of the menu, and be tested.
fn Maker.item_calls(edit self, depth: Int) -> List<Call> {
  var key: List<Call> = [:show("sku"), :rename("sku", "id")]
  if @rng.chance(0.1) { key.insert(1, :filter("sku", :differs(json.from_int(4)))) }
  if @rng.chance(0.2) { key = [:ungroup("code", key)] }
  rest = @calls(depth, true).0
  if @rng.chance(0.5) { key + rest } else { rest + key }
}

fn Maker.condition(edit self) -> Condition {
  match @rng.below(6) {
    0 => :equals(:bool(true))
    1 => :equals(json.from_text("ช่วงเที่ยง"))
    2 => :differs(if @rng.chance(0.5) { :bool(false) } else { json.from_int(3) })
    else => :between(1, 8)
  }
}

// Returns a value that usually passes.
fn Maker.value_for(edit self, condition: Condition) -> Tree {
  match condition {
    :equals(value) if @rng.chance(0.8) => copy value
    :differs(value) if @rng.chance(0.2) => copy value
    else => @value()
  }
}

fn Maker.new_name(edit self) -> Text {
  @name_count += 1
  "{["f", "ชื่อ", "a/~\"\\", "ชื่อที่ยาวกว่าชื่ออื่น"][@rng.below(7) / 2]}{@name_count}"
}

fn Maker.value(edit self) -> Tree {
  if @rng.chance(0.75) { return json.from_int(@rng.below(10)) }
  if @rng.chance(0.2) { return json.from_text("ผัดกะเพรา 2".repeat(@rng.below(7))) }
  samples = [`"ผัดไทย 🌶"`, `"}],\n"`, "null", "true", "false", "0.50", `[1,[]]`, `{"b":1,"a":{}}`]
  Tree.read_json(samples[@rng.below(samples.size)]) else panic("the samples are JSON")
}

// Keys start again in each menu, so that two menus share many of them.
pub fn Maker.menu(edit self, calls: [Call]) -> Tree {
  @key_counts.clear()
  @object(calls)
}

fn Maker.object(edit self, calls: [Call]) -> Tree {
  var object = empty()
  for name in ["note", "ครัว"] {
    if @is_regular or @rng.chance(0.7) { _ = object.put(name, @value()) }
  }

  for call in calls {
    if @rng.chance(if @is_regular { 0.01 } else { 0.1 }) { continue }
    match call {
      :show(name) => _ = object.put(name, @value())
      :filter(name, condition) => _ = object.put(name, @value_for(condition))
      :ungroup(name, inner) =>
        _ = object.put(name, if @rng.chance(0.1) { :null } else { @object(inner) })
      :map(mapping) =>
        _ = object.put(mapping.name, if @rng.chance(0.1) { :null } else { @items(mapping) })
      :rename(_, _) | :group(_, _) | :preset(_, _) => {}
    }
  }

  object
}

fn Maker.items(edit self, mapping: Mapping) -> Tree {
  if mapping.is_per_list { @key_counts[mapping.name] = 0 }
  var items = List<Tree>()
  long_size = @long_size.take()
  for _ in 0..(long_size else @rng.below(if @is_regular { 10 } else { 5 })) {
    var item = @object(mapping.calls)
    @key_counts.get_or_insert(mapping.name, 0) += @rng.between(1, 2)
    key = @key_counts[mapping.name]
    sku = if key % 3 == 0 { json.from_text("จาน{key}") } else { json.from_int(key) }
    if mapping.calls.any(call => call is :ungroup("code", _)) {
      _ = item.put("code", json.from_members([("note", @value()), ("sku", sku)]))
    } else {
      _ = item.put("sku", sku)
    }

    items.push(item)
  }

  @long_size = long_size
  :list(items)
}

// Returns a view with a few edits. They draw on the parts of `other`, a view of another menu.
pub fn Maker.edited(edit self, view: Tree, other: Tree) -> Tree {
  var result = view
  for _ in 0..@rng.between(1, 3) {
    place = @pick(places(result)) else break
    twins = places(result).filter(each => each.last() == place.last())
    donor = @pick(places(other).filter(each => each.last() == place.last()))
      .map(path => value_at(other, path))
    match (@rng.below(10), value_at(result, place)) {
      (0, _) => _ = result.remove_at(steps(place))
      (1, _) => if @pick(places(other)) is some(path) {
        _ = result.put_at(steps(path), value_at(other, path))
      }
      (2, _) => _ = result.put_at(steps(place), donor else @value())
      (3, :object(_)) => _ = result.put_at(steps(place + ["note"]), @value())
      (_, :list(items)) => {
        var changed = copy items
        if donor is :list(more) and @rng.chance(0.4) { changed.extend(more.last_items(1)) }
        if @rng.chance(0.5) { @rng.shuffle(edit changed) }
        moved = if @rng.chance(0.6) { changed.pop() } else { none }
        _ = result.put_at(steps(place), :list(changed))
        if moved is some(item) and @rng.chance(0.7) and @pick(twins) is some(twin) {
          _ = result.push_at(steps(twin), item)
        }
      }
      else => _ = result.put_at(steps(place), @value())
    }
  }

  result
}

// Returns a view with some of its values changed, and its keys and lists as they were.
pub fn Maker.revalued(edit self, take view: Tree, chance: F64) -> Tree {
  match edit view {
    :list(items) => for edit item in items { item = @revalued(item, chance) }
    :object(fields) => {
      var object = empty()
      for at, name in fields.names {
        value = fields.values[at]
        _ = object.put(name, if name == "id" { copy value } else { @revalued(value, chance) })
      }

      return object
    }
    :number(_) if @rng.chance(chance) => return json.from_int(@rng.between(1, 8))
    :text(text) if @rng.chance(chance) => return json.from_text(text + "ก")
    else => {}
  }

  view
}

// Returns a view in which some keys are written the other way, as a string or as a number.
pub fn Maker.requoted(edit self, take view: Tree, chance: F64) -> Tree {
  if view.get("id") is some(key) and @rng.chance(chance) {
    if key.as_int() is some(number) {
      _ = view.put("id", json.from_text("{number}{["", ".0", "0e-1", "E+00"][@rng.below(4)]}"))
    } else if key.as_text()?.to_float()?.to_int() is some(number) {
      _ = view.put("id", json.from_int(number))
    }
  }

  match edit view {
    :list(items) => for edit item in items { item = @requoted(item, chance) }
    :object(fields) => fields.edit_each((_, edit value) => value = @requoted(value, chance))
    else => {}
  }

  view
}

// Returns a view in which some lists have a run of items moved, and some have lost an item.
pub fn Maker.rearranged(edit self, take view: Tree, chance: F64 = 1.0) -> Tree {
  match edit view {
    :list(items) if not items.is_empty() and @rng.chance(chance) => {
      for edit item in items { item = @rearranged(item, 0.2) }
      var moved = items.split_off(@rng.below(items.size))
      if @rng.chance(0.3) { moved.reverse() }
      if @rng.chance(0.3) { _ = moved.pop() }
      rest = items.split_off(@rng.below(items.size + 1))
      items += moved + rest
    }
    :object(fields) => fields.edit_each((_, edit value) => value = @rearranged(value, chance))
    else => {}
  }

  view
}

// Returns a view without some of its members, so that going back to the whole one adds fields.
pub fn Maker.thinned(edit self, take view: Tree) -> Tree {
  match edit view {
    :list(items) => for edit item in items { item = @thinned(item) }
    :object(fields) => {
      var object = empty()
      for at, name in fields.names {
        value = fields.values[at]
        if name == "id" or value is :object(_) or @rng.chance(0.6) {
          _ = object.put(name, @thinned(value))
        }
      }

      return object
    }
    else => {}
  }

  view
}

fn Maker.pick(edit self, paths: [List<Text>]) -> List<Text>? { @rng.choice(paths) }

// Returns a path in the form that a Tree's methods take.
pub fn steps(path: [Text]) -> List<Str> { path.map(step => step[..]) }

fn value_at(take tree: Tree, path: [Text]) -> Tree {
  tree.edit_at(steps(path), value => copy value) else panic("the path is one of the tree's")
}

// Returns the path of each member. Lists are there several times, so that they're edited more.
fn places(tree: Tree) -> List<List<Text>> {
  var found = List<List<Text>>()
  match tree {
    :list(items) => for at, item in items { found += places(item).map(path => ["{at}"] + path) }
    :object(fields) => for at, name in fields.names {
      found.grow_by(if fields.values[at] is :list(_) { 6 } else { 1 }, [name])
      found += places(fields.values[at]).map(path => [name] + path)
    }
    else => {}
  }

  found
}

// Writes a tree with random spaces, escapes and order of members.
pub fn Maker.messy(edit self, tree: Tree) -> Text {
  var parts = List<Text>()
  match tree {
    :list(items) => for item in items { parts.push(@messy(item)) }
    :object(fields) => {
      for at, name in fields.names {
        parts.push("{@messy(json.from_text(name))}:{@messy(fields.values[at])}")
      }

      @rng.shuffle(edit parts)
    }
    else => {
      text = tree.json()
      escaped = text.replace("ช", `\u0e0a`).replace("จ", `\u0E08`).replace("🌶", `\ud83c\udf36`)
      return @space() + (if @rng.chance(0.3) { escaped } else { text }) + @space()
    }
  }

  (open, close) = if tree is :list(_) { ("[", "]") } else { ("\{", "}") }
  "{@space()}{open}{parts.join(",")}{@space()}{close}{@space()}"
}

fn Maker.space(edit self) -> Text { ["", "", " ", "\r\n\t"][@rng.below(4)] }

// Writes a tree messily, with a long run of spaces in some places. `run` is given a new number for
// each.
pub fn Maker.padded(edit self, tree: Tree, run: fn(Int) -> Text) -> Text {
  var out = ""
  messy = @messy(tree)
  for number, part in messy.split_text("\r\n\t") {
    out.add(part)
    if @rng.chance(0.5) { out.add(run(number)) }
  }

  out
}

// Writes a tree as a program would, with every object laid out alike, or else messily.
pub fn Maker.spelled(edit self, take tree: Tree) -> Text {
  if @rng.chance(0.2) { return @messy(tree) }
  if @rng.chance(0.5) { tree.sort() }

  var text = tree.json()
  if @rng.chance(0.6) { text = json.pretty(text) }
  if @rng.chance(0.1) { text = text.replace("\n", "\n" + " ".repeat(70)) }
  if @rng.chance(0.5) { text = escaped(text, @rng.chance(0.3)) }
  text
}

pub fn escaped(text: Str, is_upper_case: Bool) -> Text {
  var out = ""
  for unit in text.to_utf16() {
    digits = Int(unit).hex(4)
    if Ascii.of(unit) is some(ascii) {
      out.push(ascii)
    } else {
      out.add("\\u{if is_upper_case { digits.upper_ascii() } else { digits }}")
    }
  }

  out
}

// Makes a slip in a text: one place gains a few characters, or loses one, or both.
pub fn Maker.damaged(edit self, text: Str) -> Text {
  before = text.first_bytes(@rng.below(text.size + 1))
  var after = text[before.size..]
  if @rng.chance(0.5) { _ = after.next_char() }
  slips = ["", " ", "\n", ",", ":", "0", "1", ".", "e", "-", "\"", "\\", "]", "}", "ก", `"sku":1,`]
  before + slips[@rng.below(slips.size)] + after
}

// Returns a tree's text with one member's value malformed, and the path of that member.
pub fn Maker.malformed(edit self, take tree: Tree) -> (Text, List<Text>)? {
  place = try @pick(places(tree))
  _ = tree.put_at(steps(place), json.from_text("malformed"))
  slips = ["tru", "-", "1.", "1e", "+1", ".5", `"\x"`, `"\u0e1"`, "\"\t\"", "'a'"]
  (@spelled(tree).replace(`"malformed"`, slips[@rng.below(slips.size)]), place)
}
