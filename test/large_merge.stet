// Merges edits into menus of 100,000 dishes, or as many as the argument says, and prints the times.
// Anything quadratic would take far too long.

import lenses { Conflict, ConflictKind, Lens, Plan, Split, Uniqueness }

type Outcome = merged(Text) | conflicts(List<Conflict>)

fn check(title: Str, lens: Lens, old_menu: Str, edited: Str, menu: Str, expected: Outcome) {
  split = lens.forward(old_menu)
  start = Clock.monotonic()
  found = outcome(lens, split, edited, menu)
  time = Clock.monotonic() - start
  Console.print("{title}: {time.ms()} ms")
  if found != expected { panic("the merge has the wrong outcome") }

  // The aim is a second for 100,000 dishes, and this leaves room for a busy machine.
  if time > 100us * dish_count() { panic("the merge is too slow") }
}

fn outcome(lens: Lens, split: Split, edited: Str, menu: Str) -> Outcome {
  patch = lens.merge(split, edited, menu) catch :conflicts(all) { return in_any_order(all) }
  :merged(patch.apply(menu))
}

fn in_any_order(all: [Conflict]) -> Outcome { :conflicts(all.sorted_by(each => each.path[..])) }

fn dish_count() -> Int {
  [argument] = Env.args() else return 100_000
  argument.to_int() else panic("the argument is a number of dishes")
}

fn dishes(item: fn(Int) -> Text) -> Text {
  `{"dishes":[` + List.filled_by(dish_count(), at => item(at)).join(",") + "]}"
}

fn dish(id: Int, baht: Int) -> Text { "\{\"id\":{id},\"baht\":{baht},\"note\":\"ครัว {id}\"}" }

fn dish_view(id: Int, baht: Int) -> Text { "\{\"id\":{id},\"baht\":{baht}}" }

fn conflicts(
  count: Int,
  kind: ConflictKind,
  path: fn(Int) -> Text,
  version: fn(Int) -> Text?,
) -> Outcome {
  in_any_order(List.filled_by(count, n => Conflict {
    path: path(n),
    kind,
    kitchen_version: version(n),
  }))
}

fn dish_plan() -> Plan { Plan().show(["id", "baht"]).filter("out", :differs("true")) }

fn check_reversal() {
  lens = Plan().map("dishes", "id", dish_plan()).compile()
  last = dish_count()
  old_menu = dishes(at => dish(at + 1, 60))
  edited = dishes(at => dish_view(last - at, [60, 65][(last - at) % 2]))
  menu = dishes(at => dish(at + 1, [70, 60][(at + 1) % 2]))
  merged = dishes(at => dish(last - at, [70, 65][(last - at) % 2]))
  check("reversed, with every price changed", lens, old_menu, edited, menu, :merged(merged))

  clashes =
    conflicts(last.ceil_div(2), :clash, n => "/dishes/{2 * n + 1 - last % 2}/baht", _ => "70")
  check("half the prices clash", lens, old_menu, edited, dishes(at => dish(at + 1, 70)), clashes)
}

fn check_deletions() {
  lens = Plan().map("dishes", "id", Plan().show(["id", "name", "baht"])).compile()
  (old_menu, menu) = (dishes(at => dish_view(at + 1, 60)), dishes(at => repriced(at + 1)))
  expected = conflicts(dish_count(), :deleted, n => "/dishes/{n}", n => repriced(n + 1))
  check("every dish is deleted and repriced", lens, old_menu, `{"dishes":[]}`, menu, expected)
}

fn repriced(id: Int) -> Text { dish_view(id, id + 100) }

// Puts a list of dishes in a section that has a long key.
fn in_section(list: Str, members: Str = "") -> Text {
  "\{\"sections\":[\{\"id\":\"{"k".repeat(dish_count())}\",{members}{list[1..]}]}"
}

fn check_hidden_section() {
  for unique in Uniqueness.all {
    section = Plan().show(["id"]).map("dishes", "id", dish_plan(), unique)
    lens = Plan().map("sections", "id", section.filter("out", :differs("true"))).compile()
    list = dishes(id => dish(id, 60))
    (full, empty, hidden) =
      (in_section(list), in_section(`{"dishes":[]}`), in_section(list, `"out":true,`))
    edited = in_section(dishes(id => dish_view(id, 65)))
    for (kind, old_menu, view, menu) in [
      (ConflictKind.gone, full, edited, hidden),
      (ConflictKind.deleted, full, empty, full.replace("ครัว", "เตา")),
      (ConflictKind.taken, empty, edited, full),
    ] {
      expected = conflicts(
        dish_count(),
        kind,
        n => "/sections/0/dishes/{n}",
        n => if kind == :gone { none } else { dish_view(n, 60) },
      )
      check("every dish is {kind.name}, {unique.name}", lens, old_menu, view, menu, expected)
    }
  }
}

// Returns a section for each dish.
fn spread(item: fn(Int) -> Text) -> Text {
  sections = List.filled_by(dish_count(), id => "\{\"id\":{id},\"dishes\":[{item(id)}]}")
  `{"sections":[` + sections.join(",") + "]}"
}

fn check_many_sections() {
  lens =
    Plan().map("sections", "id", Plan().show(["id"]).map("dishes", "id", dish_plan())).compile()
  last = dish_count() - 1
  (old_menu, menu) = (spread(id => dish(id, 60)), spread(id => dish(id, 70)))
  (edited, merged) = (spread(id => dish_view(last - id, 60)), spread(id => dish(last - id, 70)))
  check("every dish moves to another section", lens, old_menu, edited, menu, :merged(merged))

  // Each dish is in two versions: its own, and its section's.
  var all = List<Conflict>()
  for id in 0..=last {
    version = dish_view(id, 70)
    section = "\{\"id\":{id},\"dishes\":[{version}]}"
    all.push(Conflict { path: "/sections/{id}", kind: :deleted, kitchen_version: section })
    all.push(Conflict { path: "/sections/{id}/dishes/0", kind: :deleted, kitchen_version: version })
  }

  noted = menu.replace(`"dishes"`, `"note":1,"dishes"`)
  check("every section is deleted", lens, old_menu, `{"sections":[]}`, noted, in_any_order(all))
}

fn main() {
  check_reversal()
  check_deletions()
  check_hidden_section()
  check_many_sections()
}
