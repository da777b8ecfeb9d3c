# lenses
A restaurant's menu holds more than a delivery app should see, such as kitchen notes and sold-out dishes. This package makes a simpler *view* of the menu for the app. When the app edits that view, it puts the edit back into the menu and keeps what was hidden, even if the kitchen has changed the menu meanwhile.

You describe the view once, and get a *lens* that works in both directions. Menus and views are JSON objects. An accepted edit appears unchanged in the next view, and one that couldn't is refused with its path.

Add the package to your project with `stet add PATH_TO_THIS_FOLDER menus/lenses`.

## Examples
Each of these is a whole program, and its comments show what it prints. demo/main.stet is a longer one.

### Making a view, and putting an edit back
```stet
import menus/lenses { Plan }

fn main() {
  dish = Plan()
    .show(["id", "name_th", "baht"])
    .rename("name_th", "name")
    .filter("baht", :at_least(1))

  lens = Plan().map("dishes", "id", dish).compile()
  menu = `{"dishes": [{"id": 1, "name_th": "ผัดไทย", "baht": 60, "note": "ถั่วแยก"}]}`

  split = lens.forward(menu)
  Console.print(split.view)
  // {"dishes":[{"id":1,"name":"ผัดไทย","baht":60}]}

  patch = lens.backward(split, split.view.replace("60", "65"))
  Console.print(patch.apply(menu))
  // {"dishes": [{"id": 1, "name_th": "ผัดไทย", "baht": 65, "note": "ถั่วแยก"}]}

  _ = lens.backward(split, split.view.replace("60", "0")) catch refusal {
    Console.print("{refusal}")
    // /dishes/0/baht wouldn't pass a filter, so its item would vanish from the view
  }
}
```

### Merging an edit into a menu that has changed
The app raises a price. If the kitchen has changed the note meanwhile, both changes are kept. If it has changed the price, they conflict.

```stet
import menus/lenses { Plan }

fn main() {
  lens = Plan().map("dishes", "id", Plan().show(["id", "baht"])).compile()
  menu = `{"dishes": [{"id": 1, "baht": 60, "note": "ถั่วแยก"}]}`
  split = lens.forward(menu)
  edited = split.view.replace("60", "65")

  current = menu.replace("ถั่วแยก", "ไม่ใส่ถั่ว")
  Console.print(lens.merge(split, edited, current).apply(current))
  // {"dishes": [{"id": 1, "baht": 65, "note": "ไม่ใส่ถั่ว"}]}

  repriced = menu.replace("60", "55")
  _ = lens.merge(split, edited, repriced) catch :conflicts(all) {
    for conflict in all {
      Console.print("At {conflict.path}, the kitchen has {conflict.kitchen_version else "nothing"}")
      // At /dishes/0/baht, the kitchen has 55
    }
  }
}
```

## Building a lens
A `Plan` describes the view of one object, and whatever it doesn't show is hidden. A call that makes no sense fails with `BadPlan`.

| Call | What it does |
|-|-|
| `Plan()` | Starts a plan that shows nothing. |
| `show(names)` | Shows fields of the menu, each with all that it contains. |
| `rename(name, new_name)` | Renames a field of the view. |
| `group(name, members)` | Moves fields of the view into a new object. |
| `ungroup(name, inner)` | Lifts out of a nested object the fields that the plan `inner` shows. |
| `map(name, key, item)` | Shows a list, with the plan `item` for each object in it. `key` is the field of an item's view that identifies it (see [Keys](#keys)). |
| `filter(name, test)` | In an item's plan, hides the items whose field, shown or hidden, fails a test: `:equals(json)`, `:differs(json)`, `:at_least(n)` or `:at_most(n)`. |
| `preset(name, json)` | In an item's plan, gives a hidden field to each item that an edit adds. New items usually need this to pass a filter on a hidden field. |
| `compile()` | Returns the `Lens`. |

`filter` and `preset` take the menu's name for a field. So they fail with `:name_taken` if the item's view has that name, at any depth of its groups, unless the plan already shows, filters or presets such a field at the top of the menu's item. Names inside the item's own mapped lists, or inside a value that's shown whole, don't count. Nor do later calls: a filter or a preset on "price" before `rename("baht", "price")` is accepted, and means the menu's "price".

## Using a lens
| Call | What it does |
|-|-|
| `lens.forward(menu)` | Returns a `Split`, which has the `view` and a *side record* of all the rest. |
| `lens.backward(split, edited)` | Returns a `Patch`, with new text for just the parts of the menu that changed. |
| `lens.merge(split, edited, menu)` | Returns a `Patch` for a menu that has changed since the split, with both sides' changes. |
| `patch.apply(menu)` | Returns the edited menu. It fails with `StaleMenu` if the menu has changed since `forward` or `merge` was given it, so pass the current one. |
| `patch.rebuilt_size()` | Returns how many bytes of the edited menu had to be rebuilt, which is 0 if nothing changed. |
| `split.side_record()` | Returns the side record as bytes. They hold the hidden data, so don't send them to the app. |
| `lens.restore(view, side_record)` | Returns the original menu, or fails with `BadSideRecord`. |
| `split.is_from(lens)` | Says whether this lens can be used with the split. Check it first, since another lens's `backward` or `merge` panics, which you can't catch. |
| `lens.listing()` | Returns the instructions that the plan was compiled to, as text for a person to read. |

`forward` and `backward` fail with a `Refusal`, which has a `reason` and a `path` (a JSON Pointer). An edit is refused if it has a field that the view doesn't, lacks a group, has a missing or repeated key, uses a hidden item's key, or wouldn't pass a filter. So is one that removes a list or an item with hidden items in it, and that path is in the view from before the edit.

An app can parse the view and write it again in its own way. Spacing, escapes, the order of an object's members and the spelling of a number don't count as edits.

A value can nest 256 levels deep, not counting the groups and mapped lists around it, and a number's exponent can have 18 digits. New fields and items are spaced like their neighbors, but a gap of more than 256 bytes isn't copied.

### Saving a side record
Restoring needs the view's exact bytes, so store those as text or bytes, and not in a JSON column that may respace them. It also needs a lens that's built by the same calls in the same order. It fails once the lens gains a preset or a filter, or shows its fields in another order. So restore your saved menus with the old lens, and then split them with the new one.

Only restore records from your own storage. There's no size limit and no secret key, and the checksums catch accidents but not forgery. A forged record can stand for any text, even one that's far larger than itself.

## Keys
An item is known by its key alone. The key has to be unique in all the lists that its `map` covers, so a dish that moves to another section takes its hidden fields along. Where keys repeat from list to list, as two dishes' "large" options do, pass `:within_list` as `map`'s fourth argument.

**Keys have to come back with their exact values.** Deleting a dish deletes its hidden fields, and a changed key is taken as one dish deleted and another added. Browsers give 9007199254740993 back as 9007199254740992, so whole numbers beyond 2^53 belong in strings. An app also mustn't normalize a key's Thai, or turn `"007"` into `7`.

**Some of these mistakes are caught,** such as a key that comes back as `"1"` for `1`, or a dish that moves to another `map` call's list. An edit that deletes one item and adds another is refused as `:loses_hidden_fields`, at the added item's key, if all three of these are true:
- Their keys are alike. They're equal, or one is a number and the other is a string that spells it in JSON. So 3 is like "3" and "3.0", but not "03". Two different strings are never alike.
- They're in the same list, or neither one's `map` is `:within_list`.
- The deleted item, or one that's deleted along with it, has a field that its plan doesn't show. That includes fields that are only filtered on or preset, and those inside an ungrouped object. An item that the edit keeps elsewhere loses nothing.

If you really mean to replace such a dish, delete it in one edit and add the new one in the next.

**These aren't caught:**
- A changed key that isn't alike, or a move under `:within_list`, drops the hidden fields. Changing a section's key drops all its dishes' hidden fields, if they're `:within_list`.
- If lunch and dinner each have a dish 1, moving lunch's over dinner's is the same text as deleting lunch's and editing dinner's. So the dish gets dinner's hidden fields. The same goes for 1 and "1" in one list.
- If the app reprices dish 1 while the kitchen reuses that key for another dish at the old price, a merge reprices the other dish. So never reuse a key.
- If one side of a merge deletes dish 2 while the other rewrites its key as `"2"`, that's a new dish, and it stays. So does one that's moved to another `map` call's list or under `:within_list`.

## How a merge decides
Items are matched by key, and values are compared as JSON. Each shown field takes the value of the side that changed it, and being missing counts as a value. Groups merge member by member, and a value that's shown whole is one value. Either side's additions, deletions and moves between lists are carried out, and the same change on both sides counts once. Hidden fields and items come from the current menu.

A side *reordered* a list if it changed the order of the items that are in that list in the old, edited and current views. The merge uses the app's order if only the app reordered, and else the kitchen's. Each remaining item goes directly after the nearest item that's before it on its own side and is in the merged list, or else first.

A merge fails with the first `MergeFailure` that applies:

| Failure | What it means |
|-|-|
| `:bad_edit(refusal)` | `backward` refuses the edit against its own split. |
| `:bad_menu(refusal)` | `forward` refuses the current menu. That path is in the menu and can have hidden names, so don't send it to the app. |
| `:conflicts(all)` | Each `Conflict` is listed once, in no promised order, with a `path`, a `kind` and a `kitchen_version`. They hold nothing hidden, so they can go to the app. |

### Conflicts
A side *touched* an item if it changed one of the item's own fields, moved it to another list, or added, removed, added to or reordered one of its lists (here, against the old list alone). For the kitchen, hidden fields and items count. A new position in the same list isn't a touch, and nor is editing or taking out an item inside it. An item inside a hidden one is hidden.

| Kind | When | Path |
|-|-|-|
| `:clash` | The sides changed a field differently, moved an item to different lists or reordered a list differently, or one removed a list that the other added to. | The field's, item's or list's, in the edited view |
| `:gone` | The app touched an item that the kitchen deleted or hid. | The item's, in the edited view |
| `:deleted` | The app deleted an item that the kitchen touched or hid. | The item's, in the old view |
| `:taken` | The app added an item whose key the menu now has. But if the kitchen's is shown, in the same list, with equal shown fields apart from its lists, they're one item, and its lists merge. | The item's, in the edited view |

`kitchen_version` is the JSON that the current menu's view has for that field, list or item, so that a person can choose. A list is in the kitchen's order, and an item comes with its fields and lists, wherever it now is. The version is `none` if the kitchen removed it or hid it, while a JSON null is the text `null`. It leaves out what's hidden, so if the kitchen only changed a note, it looks like the dish that the app deleted.

## Speed
A lens is compiled to bytecode that works directly on the JSON's bytes. It learns how a menu lays out its dishes, doesn't parse a dish that an edit left alone, and uses several cores for a list of more than 256 KB.

bench/day/main.stet takes 1,000 menus of 50 to 400 dishes and a chain's menu of 100,000 (49 MB), saves and restores each, and edits it 20 times. On a shared machine with four cores, that took 4.4 s (about 6 s on one core) and 210 MB. These times for one call vary by a fifth from run to run.

| Call | A small menu | The chain's |
|-|-:|-:|
| `forward` | 95 µs | 23 ms |
| `backward`, in the view's own spelling | 22 µs | 6 ms |
| `backward`, respelled | 65 µs | 9 ms |
| `apply` | 10 µs | 19 ms |
| `side_record` | 80 µs | 32 ms |
| `restore` | 110 µs | 52 ms |

If no two dishes are laid out alike, `forward` is over ten times slower. bench/unusual.stet times such odd menus, and bench/main.stet times single edits.

If both sides have changed, `merge` reads every item of all three texts, on one core. For 100,000 small dishes it takes 0.1 to 0.3 s, however many change or conflict, or 0.5 s if each has a section of its own (test/large_merge.stet). In a merge that fails, a dish is written again for each item or list around it that also conflicts.

## What's proved, and what's tested
These are proved, for calls that don't panic:
- If a lens accepts a menu, putting back the very same view text is accepted, rebuilds nothing and gives the menu byte for byte.
- Merging the very same view text into any menu that the lens accepts rebuilds nothing, and gives that menu byte for byte.
- If the menu hasn't changed and `backward` accepts an edit, `merge` gives the same patch.
- `apply` refuses a menu exactly when its size or checksum isn't the one that the patch was made for. Otherwise it joins the patch's old and new text, in order.

`restore` is proved to end and not to panic, whatever bytes and view it's given, unless it runs out of memory or stack. That its answer has the saved menu's size and checksum is checked on every call.

**Every other promise is only tested as a whole,** though some of its steps are proved. That includes that a view leaves out what's hidden, that an edit appears in the next view and keeps hidden fields and dishes, and that a merge keeps both sides' changes. So are time, size, and that any other good menu, edit or side record is accepted. `forward`, `backward`, `merge` and `compile` aren't proved to end, or never to panic.

The rest of this page has the detail.

### The steps that are proved
These proofs are also about calls that don't panic, unless they say otherwise. All of the steps rely on jobs that are only tested:
- finding where each dish and field is in a menu or a view
- deciding whether two JSON values are equal, and whether a value passes a filter
- handing each step what the one before it found
- writing out a view, a conflict's version, or a changed object, apart from the shortcut for small dishes
- giving the right path in a refusal or a conflict

| Promise | Proved | Also only tested |
|-|-|-|
| A view that's only spelled differently gives the original | If no change is found, the patch gives the menu byte for byte. An object that's read field by field counts as changed exactly when one of its fields or lists does. | That a new spelling is never taken for a change, and that a new order is noticed |
| An edit appears unchanged | When an object is read field by field, each edited value is kept unless it equals the old one. A shortcut for small dishes that only have new values replaces the values that it found changed, and nothing else. | That the shortcut finds every changed value, and writing any other change, even to one price in a very large dish or to the restaurant's name |
| Any other edit is refused | A new dish passes all its filters, and so does each value that an edit changes. The shortcut never changes a key. | That the shortcut knows which fields are keys or have filters, and the other reasons to refuse an edit |
| A dish keeps its own hidden fields | If looking up a key finds a dish, that dish has the key. No two edited dishes are matched to the same old one. | That an old dish is always found, that every repeated key is refused, and copying a dish's hidden fields. The table that holds the keys is proved, but not the code that fills and uses it. |
| A move or a key's quotes lose nothing | Every changed view that's accepted has been checked for lost fields. Given the deleted and added items, that check refuses exactly when a pair meets the three conditions under [Keys](#keys). | Listing those items, telling whether one has a hidden field, and reading the number that a string spells |
| Hidden dishes survive | No edited dish is matched to a hidden one. An edit is refused unless every hidden dish, at any depth, is counted as staying. A list that's written again keeps the text of each of its hidden dishes. | That a hidden dish only counts as staying if its list stays, and its place in that list |
| The view has only what's named | In a plan, `show`, `ungroup` and `map` show just what they name, and the other calls show nothing more. A menu's field is only read as shown if the compiled lens names it. | Compiling a plan, and leaving hidden fields and dishes out of the view |
| Only changes are rebuilt | A dish that's found unchanged keeps its text, and adds nothing to `rebuilt_size` if it follows the same dish as before. | How much an edit rebuilds in all |
| A merge keeps both sides' changes | When both sides have changed, a merge only succeeds if no conflict was found. Then a field gets the value of each side that changed it. An item that either side added or moved goes in the list that that side chose, and one that either deleted goes in none. An item that the kitchen hides isn't put in the view, and wasn't deleted by the app. | Matching keys, that an item stays if neither side moved or deleted it, which lists stay, their order, and exactly which conflicts there are |
| A conflict's version is the kitchen's, with nothing hidden | A version is taken from the current menu alone, starting at its top or at an item that it shows. | That it's the right field, list or item, that it's there when it should be, and that its hidden fields and items are left out |
| A view's name isn't taken for a hidden field | `filter` and `preset` fail if the plan has given their name to a field or a group of the view, at any depth, unless it already shows, filters or presets the menu's field of that name. | Which failure they give, that they accept other names, and that the view has the names that the plan gave |

These are proved about reading JSON quickly:
- A string, a number, `true`, `false` or `null` is accepted exactly when JSON allows it, apart from the limit on exponents. Reading objects and lists is only tested.
- The fast scanner accepts the same values as the plain one, and finds the same ends. Its shortcut for short values is proved too, except for a number with an exponent.
- A value that the fast comparison calls unchanged has the old view's text, with perhaps some of its Thai escaped.
- When several cores share a long list, a core's part is only used if it starts just where the items before it end. It's then added to the view unchanged.
- The helpers that scan and compare text (the modules syntax, vectors, values, respelling and pointer) never overflow or read out of range, if their callers give them what they require.

The two main fast loops, which call those helpers, are only tested. So are skipping a value by counting its brackets, and guessing where to cut a list.

### The tests
- Generated lenses, menus, edits and merges are run against models that share no code with the package. Each view, menu, refusal, conflict and version has to agree with those, as does `rebuilt_size` in a menu without spaces. Plans whose names collide are tried in the same way.
- Other generated tests check that `restore` gives the original bytes, that notes stay on their own dishes, that a merge undoes neither side's changes and can be repeated, and that no edit or merge multiplies a long run of spaces.
- Damaged text has to be judged as the standard library's JSON parser judges it.
- Apart from `merge`, the package has to give the same bytes and refusals as its untuned version (tests/plain), and the two read each other's side records.
- test/costs.stet times inputs that have two kinds of bulk, such as a long key and many dishes, and fails if their costs multiply.

### Checked at run time
`forward` and `backward` have over 400 checks of their own offsets and tables, which no test has made fail. Most of their loops are shown to end, but not the two main fast loops, two others in the shortcut for small dishes, the descent to a key's dish, or the recursions that follow the plan.

`merge` checks on every call that `backward` accepts the merged view, and would panic if it didn't. A compiled lens is checked to be well formed.
