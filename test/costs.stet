// Times odd menus and edits. Each has two kinds of bulk, such as one long key and many dishes, and
// has to take about the sum of the times for each alone, and not their product.

import lenses { Lens, Plan, Uniqueness }

data Case { lens: Lens, menu: Text, edited: Text }

const calls: List<Text> = ["forward", "restore", "backward", "merge"]

// Returns the time of each of the calls. The edit has to be accepted.
fn times_of(case: Case) -> List<Duration> {
  Case { lens, menu, edited } = case
  start = Clock.monotonic()
  split = lens.forward(menu)
  split_at = Clock.monotonic()
  _ = lens.restore(split.view, split.side_record())
  restored_at = Clock.monotonic()
  _ = lens.backward(split, edited).apply(menu)
  put_back_at = Clock.monotonic()

  // The space makes it another menu, so all of its items are compared.
  _ = lens.merge(split, edited, menu + " ")
  [
    split_at - start,
    restored_at - split_at,
    put_back_at - restored_at,
    Clock.monotonic() - put_back_at,
  ]
}

// `case_with` is told whether to have each kind of bulk. A busy machine can hold up any one run, so
// a call is only too slow if it is every time.
fn check_sum<E>(title: Str, case_with: fn(Bool, Bool) -> Case fails E) {
  (first, second, both) = (case_with(true, false), case_with(false, true), case_with(true, true))
  var slow = List.filled_by(calls.size, call => call), report = ""
  for _ in 0..10 {
    (a, b, together) = (times_of(first), times_of(second), times_of(both))
    slow.retain(call => together[call] > (a[call] + b[call]) * 5 + 1ms)
    worst = slow.first() else return
    report = "{calls[worst]} took {together[worst]}, against {a[worst]} and {b[worst]}"
  }

  Log.line("{title}: {report}")
  panic("a call is too slow")
}

fn dish_plan(unique: Uniqueness) -> Plan {
  Plan().map("dishes", "id", Plan().show(["tags", "id"]).filter("on", :differs("0")), unique)
}

fn dish(id: Int) -> Text { "\{\"id\":{id}}" }

fn list_of(name: Str, items: [Text]) -> Text { "\{\"{name}\":[{items.join(",")}]}" }

fn check_long_first_key() {
  check_sum("a long first key, and many dishes to look up", (is_long, has_many) => {
    first = "\{\"id\":\"{"k".repeat(if is_long { 100_000 } else { 1 })}\"}"
    dishes = [first] + List.filled_by(if has_many { 5000 } else { 2 }, id => dish(id))
    Case {
      lens: dish_plan(:within_list).compile(),
      menu: list_of("dishes", dishes),
      edited: list_of("dishes", dishes.reversed()),
    }
  })
}

// A dish can be made long at each mark, by spaces, letters or digits.
const odd_dish = `_{_"note~":"~","tags":[_"~",1#],"id":_"odd~","on":1#_}_`
const marks = ascii_set("_~#")

fn long_places() -> List<Int> {
  List.filled_by(odd_dish.size, at => at).filter(at => marks.has(odd_dish[at]))
}

fn long_dish(place: Int, size: Int) -> Text {
  filler = match odd_dish[place] {
    '_' => " "
    '~' => "k"
    else => "0"
  }

  (odd_dish[..place] + filler.repeat(size) + odd_dish[place..]).split_in(marks).list().join("")
}

// Returns the view of one dish, or nothing if it's hidden.
fn view_of(lens: Lens, item: Str) -> List<Text> {
  view = lens.forward(list_of("dishes", [item])).view
  inside = view[`{"dishes":[`.size..view.size - "]}".size]
  if inside.is_empty() { [] } else { [inside] }
}

// The edit reverses the list, and adds as many dishes again.
fn long_part_case(lens: Lens, odd: Str, position: Int, count: Int) -> Case {
  var dishes = List.filled_by(count, id => dish(id))
  edited = List.filled_by(2 * count, id => dish(id)).reversed() + view_of(lens, odd)
  dishes.insert(min(position, count), odd)
  Case { lens, menu: list_of("dishes", dishes), edited: list_of("dishes", edited) }
}

fn check_long_parts_and_many_dishes(unique: Uniqueness, is_hidden: Bool) {
  lens = dish_plan(unique).compile()
  for place in long_places() {
    for position in [0, 1, 2000] {
      title = "dish {position} is long at {place}, {unique.name}, hidden: {is_hidden}"
      check_sum(title, (is_long, has_many) => {
        odd = long_dish(place, if is_long { 60_000 } else { 1 })
        long_part_case(
          lens,
          if is_hidden { odd.replace(`"on":1`, `"on":0.0`) } else { odd },
          position,
          if has_many { 2000 } else { 2 },
        )
      })
    }
  }
}

fn section_lens(unique: Uniqueness) -> Lens {
  section = dish_plan(unique).show(["id"])
  Plan().map("sections", "id", section).compile()
}

fn section(id: Int, dishes: [Text]) -> Text { "\{\"id\":{id},\"dishes\":[{dishes.join(",")}]}" }

fn tagged_dish(id: Int, tags: Str) -> Text { "\{\"tags\":{tags},\"id\":{id}}" }

fn zeros(count: Int) -> Text { "[" + "0,".repeat(count) + "0]" }

// The edit spreads one list's dishes over new sections. Each has changed so much that the rest of
// it is worth guessing at, and the last section has a dish with these tags.
fn spread_case(section_count: Int, last_tags: Str) -> Case {
  long = "\"{"x".repeat(140_000)}\""
  sections = List.filled_by(section_count, n => {
    section(n + 1, [tagged_dish(10 * n, long) + " ", tagged_dish(10 * n + 5, "0")])
  })

  Case {
    lens: section_lens(:within_menu),
    menu: list_of("sections", [section(0, List.filled_by(3000, id => dish(id)))]),
    edited: list_of("sections", sections + [section(-1, [tagged_dish(-1, last_tags)])]),
  }
}

// Ways to wrap a value in another. The first looks like the text between two edited dishes.
const wrappers: List<(Text, Text)> = [
  (`[{"id":0} ,{"tags":`, "}]"),
  (`[{"id":0} ,{"tags":`, `,"id":1}]`),
  (`[{"id":0} ,{"tags":"\"","more":`, "}]"),
  ("[", "]"),
  (`{"a":`, "}"),
  (`{"b":0,"a":`, "}"),
]

fn wrapped(inside: Str, wrapper: (Text, Text), depth: Int) -> Text {
  wrapper.0.repeat(depth) + inside + wrapper.1.repeat(depth)
}

fn check_many_lists_and_large_values() {
  for number, wrapper in wrappers {
    for (depth, count) in [(100, 1), (100, 100), (1, 10_000)] {
      title = "many long lists, and then {count} of wrapper {number}, {depth} deep"
      check_sum(title, (has_many, is_large) => {
        value = wrapped(zeros(if is_large { 600_000 / count } else { 0 }), wrapper, depth)
        tags = "[{List.filled(if is_large { count } else { 1 }, value).join(",")}]"
        spread_case(if has_many { 32 } else { 1 }, tags)
      })
    }
  }
}

// Every value is compared: a filter tests one, and the edit respells one and changes another.
fn deep_case(value: Str) -> Case {
  menu_dishes = [
    tagged_dish(1, value),
    tagged_dish(2, "5"),
    "\{\"id\":3,\"on\":{value},\"note\":{value}}",
  ]

  edited_dishes = [dish(3), tagged_dish(2, value), tagged_dish(1, value.replace(",", ", "))]
  Case {
    lens: dish_plan(:within_menu).compile(),
    menu: list_of("dishes", menu_dishes),
    edited: list_of("dishes", edited_dishes),
  }
}

fn check_deep_and_large_values() {
  for number, wrapper in wrappers {
    depth = 250 / (wrapper.1.count("}") + wrapper.1.count("]"))
    check_sum("a large value inside {depth} of wrapper {number}", (is_deep, is_large) => {
      inside = zeros(if is_large { 20_000 } else { 1 })
      deep_case(wrapped(inside, wrapper, if is_deep { depth } else { 0 }))
    })
  }
}

// The edit deletes dishes that have notes, and adds others. The first key on each side is a string
// that spells a number of this many digits.
fn replaced_case(unique: Uniqueness, deleted: Int, added: Int, digit_count: Int) -> Case {
  digits = "1".repeat(digit_count)
  old_keys = ["\"{digits}.5\""] + List.filled_by(deleted, id => "{id}")
  new_keys = ["\"{digits}.6\""] + List.filled_by(added, id => "\"{deleted + id}\"")
  Case {
    lens: dish_plan(unique).compile(),
    menu: list_of("dishes", old_keys.map(key => "\{\"id\":{key},\"note\":0}")),
    edited: list_of("dishes", new_keys.map(key => "\{\"id\":{key}}")),
  }
}

fn check_replaced_dishes(unique: Uniqueness) {
  check_sum("many dishes deleted, and many added, {unique.name}", (deletes, adds) => {
    replaced_case(unique, if deletes { 5000 } else { 1 }, if adds { 5000 } else { 1 }, 1)
  })

  check_sum("long keys among many replaced dishes, {unique.name}", (is_long, has_many) => {
    count = if has_many { 5000 } else { 1 }
    replaced_case(unique, count, count, if is_long { 100_000 } else { 1 })
  })
}

fn main() {
  for unique in Uniqueness.all {
    for is_hidden in [false, true] { check_long_parts_and_many_dishes(unique, is_hidden) }
    check_replaced_dishes(unique)
  }

  check_long_first_key()
  check_many_lists_and_large_values()
  check_deep_and_large_values()
}
