# lenses
A bytecode machine for lenses: programs that turn a restaurant's menu into an app's view, and carry edits back without losing anything that the view hides. Menus and views are JSON objects.

Add the package to your project with `stet add PATH_TO_THIS_FOLDER menus/lenses`.

```stet
import menus/lenses { Plan }

fn main() {
  dish = Plan()
    .show(["id", "name_th", "baht"])
    .rename("name_th", "name")
    .filter("baht", :at_least(1))

  lens = Plan().map("dishes", "id", dish).compile()
  menu = `{"dishes": [{"id": 1, "name_th": "ผัดไทย", "baht": 60, "note": "ถั่วแยก"}]}`

  split = lens.forward(menu)
  Console.print(split.view)
  // {"dishes":[{"id":1,"name":"ผัดไทย","baht":60}]}

  patch = lens.backward(split, split.view.replace("60", "65"))
  Console.print(patch.apply(menu))
  // {"dishes": [{"id": 1, "name_th": "ผัดไทย", "baht": 65, "note": "ถั่วแยก"}]}

  _ = lens.backward(split, split.view.replace("60", "0")) catch refusal {
    Console.print("{refusal}")
    // /dishes/0/baht wouldn't pass a filter, so its item would vanish from the view
  }
}
```

demo/main.stet is a longer example, which also prints its bytecode. Build it with `stet build demo/main.stet -o tmp/demo`.

## Building a lens
A `Plan` describes the view of one object. Whatever it doesn't show is hidden. A call that makes no sense fails with `BadPlan`.

| Call | What it does |
|-|-|
| `show(names)` | Shows fields of the menu, each with all that it contains. |
| `rename(name, new_name)` | Renames a field of the view. |
| `group(name, members)` | Moves fields of the view into a new object. |
| `ungroup(name, inner)` | Lifts out of a nested object the fields that the plan `inner` shows. |
| `map(name, key, item)` | Shows a list, with the plan `item` for each object in it. `key` is a field of the item's view. |
| `filter(name, test)` | In an item's plan, hides the items that fail a test: `:equals(json)`, `:differs(json)`, `:at_least(n)` or `:at_most(n)`. `name` is the menu's name for the field, which may be hidden. |
| `preset(name, json)` | In an item's plan, gives a hidden field to each item that an edit adds. If you filter on a hidden field, new items usually need this to pass. |
| `compile()` | Returns the `Lens`. |

`filter` and `preset` take the menu's name for a field, and not the view's. So they fail with `:name_taken` if the item's view has that name at that call, at any depth of its groups. Names inside the item's own mapped lists, or inside a value that's shown whole, don't count. The name is allowed if the plan already shows, filters or presets a field with that name at the top of the menu's item.

That check can't see later calls. A filter on "price" that comes before `rename("baht", "price")` is accepted and tests the menu's "price", since a menu may have a hidden one too. The same goes for a preset.

A key has to be unique in all the lists that its `map` covers, so a dish that moves to another section takes its hidden fields along. Where keys repeat from list to list, as two dishes' "large" options do, pass `:within_list` as a fourth argument.

## Running it
| Call | What it does |
|-|-|
| `lens.forward(menu)` | Returns a `Split`, which has the `view` and a side record of all the rest. |
| `lens.backward(split, edited)` | Returns a `Patch`, with new text for just the branches that changed. |
| `lens.merge(split, edited, menu)` | Returns a `Patch` for a menu that has changed since the split, with both sides' changes. |
| `patch.apply(menu)` | Returns the edited menu. It fails with `StaleMenu` if the menu has changed since `forward` or `merge` was given it, so pass the current one. |
| `split.side_record()` | Returns the side record as bytes. They hold the hidden data, so don't send them to the app. |
| `lens.restore(view, side_record)` | Returns the original menu, given the view's exact bytes and the same lens, or fails with `BadSideRecord`. |
| `split.is_from(lens)` | Says whether this lens can be used with the split. |

`forward` and `backward` fail with a `Refusal`, which has a `reason` and a `path` (a JSON Pointer). An edit is refused if it has a field that the view doesn't, lacks a group, has a missing or repeated key, uses a hidden item's key, or wouldn't pass a filter. So is one that removes a list with hidden items in it, and that path is in the view from before the edit.

An app can parse the view and write it again in its own way. Spacing, escapes, the order of an object's members and the spelling of a number don't count as edits.

**But keys have to come back with their exact values.** A changed key is taken as one dish deleted and another added, so the edit can be accepted and drop the dish's hidden fields. Browsers round large numbers, and give 9007199254740993 back as 9007199254740992, so whole numbers beyond 2^53 belong in strings. An app also mustn't normalize a key's Thai, or turn `"007"` into `7`.

### Keeping a split or a side record
Restoring needs the view's exact bytes, and a lens that's built by the same calls in the same order. It fails if a database has respaced the view, so store that as text or bytes, and not in a JSON column. It also fails once the lens gains a preset or a filter, or shows its fields in another order. Before you change a lens, restore your saved menus with the old one, and then split them with the new one.

Passing a split to another lens's `backward` or `merge` stops the program. That's a panic, and not a failure that you can catch, so check `split.is_from(lens)` first.

### Edits that would lose hidden fields
Deleting a dish deletes its hidden fields. But a dish that moves to another `map` call's list, or whose key comes back as `"1"` for `1`, also looks like one dish deleted and another added. So an edit that deletes one item and adds another is refused as `:loses_hidden_fields`, at the added item's key, if all three of these are true:
- **Their keys are alike.** They're equal, or one is a number and the other is a string that spells the same number in JSON. So 3 is like "3" and "3.0", but not "03". Two different strings are never alike.
- **They're in the same list, or neither one's `map` is `:within_list`.**
- **Something hidden would be lost.** The deleted item has a field that its plan doesn't show, or an item that's deleted along with it has one. That includes fields that are only filtered on or preset, and those inside an ungrouped object. An item that the edit keeps elsewhere loses nothing.

A changed key that isn't alike, or a move under `:within_list`, is still a deletion and an addition, and drops the hidden fields. Changing a section's key also drops all its dishes' hidden fields, if their keys are only unique `:within_list`. If you really mean to replace a dish, delete it in one edit and add the new one in the next.

A menu may have like keys, and then this check has a limit. If lunch and dinner each have a dish 1, moving lunch's over dinner's is the very same text as deleting lunch's and editing dinner's. It's taken as the second, so the dish at dinner has dinner's hidden fields. The same goes for 1 and "1" in one list.

## Merging into a menu that has changed
If the kitchen changes the menu while an edit is out, `backward`'s patch is stale. `merge` takes the split that the app's view came from, the edited view and the current menu.

```stet
current = menu.replace("ถั่วแยก", "ไม่ใส่ถั่ว")
merged = lens.merge(split, split.view.replace("60", "65"), current)
Console.print(merged.apply(current))
// {"dishes": [{"id": 1, "name_th": "ผัดไทย", "baht": 65, "note": "ไม่ใส่ถั่ว"}]}
```

It fails with the first `MergeFailure` that applies:

| Failure | What it means |
|-|-|
| `:bad_edit(refusal)` | `backward` refuses the edit against its own split. |
| `:bad_menu(refusal)` | `forward` refuses the current menu. That path is in the menu and can have hidden names, so don't send it to the app. |
| `:conflicts(all)` | The two sides' changes conflict. Each `Conflict` is listed once, in no promised order, with a `path`, a `kind` and a `kitchen_version`. They hold nothing hidden, so they can go to the app. |

**What merges.** Items are matched by key, and values are compared as JSON. Each shown field takes the value of the side that changed it, and being missing counts as a value. Groups merge member by member, and a value that's shown whole is one value. Either side's additions, deletions and moves between lists are carried out, and the same change on both sides counts once. Hidden fields and items come from the current menu. As in `backward`, a move to another `map` call's list or under `:within_list` is a deletion and an addition, so the added dish stays even if the other side deleted the old one.

**Don't reuse or change a key.** A merge knows a dish by its key alone, so neither of these is a conflict:
- The app sets dish 1, ผัดไทย, to 65 while the kitchen gives key 1 to ต้มยำ at the old price. The merge prices ต้มยำ at 65.
- The app deletes dish 2 while the kitchen rewrites its key as `"2"`. That's taken as a new dish, so it stays.

**Order.** A side *reordered* a list if it changed the order of the items that are in that list in all three views. The merge uses the app's order if only the app reordered, and else the kitchen's. Each remaining item goes directly after the nearest item that's before it on its own side and is in the merged list, or else first.

**Conflicts.** A side *touched* an item if it changed one of the item's own fields, moved it to another list, or added, removed, added to or reordered one of its lists (here, against the old list alone). For the kitchen, hidden fields and items count. A new position in the same list isn't a touch, and nor is editing or taking out an item inside it. An item inside a hidden one is hidden.

| Kind | When | Path |
|-|-|-|
| `:clash` | The sides changed a field differently, moved an item to different lists or reordered a list differently, or one removed a list that the other added to. | The field's, item's or list's, in the edited view |
| `:gone` | The app touched an item that the kitchen deleted or hid. | The item's, in the edited view |
| `:deleted` | The app deleted an item that the kitchen touched or hid. | The item's, in the old view |
| `:taken` | The app added an item whose key the menu now has. But if the kitchen's is shown, in the same list, with equal shown fields apart from its lists, they're one item, and its lists merge. | The item's, in the edited view |

**The kitchen's version.** A conflict's `kitchen_version` is the JSON text of what the current menu has for that field, list or item, so that a person can choose.

```stet
repriced = menu.replace("60", "55")
_ = lens.merge(split, split.view.replace("60", "52"), repriced) catch :conflicts(all) {
  for conflict in all {
    Console.print("At {conflict.path}, the kitchen has {conflict.kitchen_version else "nothing"}")
    // At /dishes/0/baht, the kitchen has 55
  }
}
```

A list is in the kitchen's order. An item is found by its key, wherever it now is, and comes with its fields and lists. The version is `none` if the kitchen removed the field, the list or the item, while a JSON null is the text `null`.

A version is what the current view would show, with the view's names and groups. So it leaves out hidden fields and items, and is `none` for an item that the kitchen hid. If the kitchen only changed a note, the version looks like the dish that the app deleted.

## How it works
Each kind of object compiles to a routine with two blocks of instructions, which name the same registers. Running forward matches the menu block and builds the view block, and running backward does the opposite. Both work directly on the JSON's bytes.

A call learns the text between one value and the next the first time that it sees it, and after that recognizes it with one vector comparison. The side record stores each distinct layout of an object once. Going backward, an item whose bytes haven't changed is compared but not parsed, and the patch just refers to its place in the menu. A list of more than 256 KB is handled on several cores.

bench/day/main.stet plays a day of edits: 1,000 menus of 50 to 400 dishes and a chain's menu of 100,000 (49 MB), each saved and restored once and then edited 20 times. Half of the edited views are respelled. It gave these times for one call on a shared machine with four cores, where they vary by a fifth from run to run. The whole day took 4.4 s, or about 6 s on one core, and the program peaked at 210 MB.

| Call | A small menu | The chain's |
|-|-:|-:|
| `forward` | 95 µs | 23 ms |
| `backward`, in the view's own spelling | 22 µs | 6 ms |
| `backward`, respelled | 65 µs | 9 ms |
| `apply` | 10 µs | 19 ms |
| `side_record` | 80 µs | 32 ms |
| `restore` | 110 µs | 52 ms |

Learning doesn't pay if no two dishes are laid out alike, and then `forward` is over ten times slower. bench/unusual.stet times that and other odd menus, and bench/main.stet times single edits.

If both sides have changed, `merge` reads every item of the old menu, the edited view and the current menu, writes the merged view, and runs that backward. That reading isn't tuned, and uses one core. For 100,000 small dishes it takes 0.1 to 0.3 s, however many of them change or conflict, or 0.5 s if each has a section of its own. test/large_merge.stet prints those times. Versions are only written for a merge that fails. Each is its own text, so a dish is written again for each item or list around it that also conflicts.

## What's proved, and what's tested
The proofs are about calls that don't panic, unless they say otherwise. Apart from the cases under "Whole calls", it's only tested that a good menu, edit or side record is accepted.

### Whole calls
- If a lens accepts a menu, putting back the very same view text is accepted, rebuilds nothing and gives the menu byte for byte.
- Merging the very same view text into any menu that the lens accepts rebuilds nothing, and gives that menu byte for byte.
- If the menu hasn't changed and `backward` accepts an edit, `merge` gives the same patch.
- `restore` ends and doesn't panic, whatever bytes and view it's given, unless it runs out of memory or stack. That its answer has the saved menu's size and checksum is checked on every call.
- `apply` refuses a menu exactly when its size or checksum isn't the one that the patch records. Otherwise it joins the patch's pieces of old and new text, in order.

### Rules that are proved in part
Each rule here is only tested as a whole, and some of its steps are proved.

These jobs are only tested, and all the steps rely on them:
- finding where each dish and field is in a menu or a view
- deciding whether two JSON values are equal, and whether a value passes a filter
- handing each step what the one before it found
- writing out a view, a conflict's version, or a changed object, apart from the shortcut for small dishes
- giving the right path in a refusal or a conflict

| Rule | Proved | Also only tested |
|-|-|-|
| A view that's only spelled differently gives the original | If no change is found, the patch gives the menu byte for byte. An object that's read field by field counts as changed exactly when one of its fields or lists does. | That a new spelling is never taken for a change, and that a new order is noticed |
| An edit appears unchanged | When an object is read field by field, each edited value is kept unless it equals the old one. A shortcut for small dishes that only have new values replaces the values that it found changed, and nothing else. | That the shortcut finds every changed value. All other changes, even to one price in a very large dish or to the restaurant's name, are written by code that's only tested. |
| Any other edit is refused | A new dish passes all its filters, and so does each value that an edit changes. The shortcut never changes a key. | That the shortcut knows which fields are keys or have filters, and the other reasons to refuse an edit |
| A dish keeps its own hidden fields | If looking up a key finds a dish, that dish has the key. No two edited dishes are matched to the same old one. | That an old dish is always found, that every repeated key is refused, and copying a dish's hidden fields. The table that holds the keys is proved, but not the code that fills and uses it. |
| A move or a key's quotes lose nothing | Every changed view that's accepted has been checked for lost fields. Given the deleted and added items, that check refuses exactly when a pair meets the three conditions under "Edits that would lose hidden fields". | Listing those items, telling whether one has a hidden field, and reading the number that a string spells |
| Hidden dishes survive | No edited dish is matched to a hidden one. An edit is refused unless every hidden dish, at any depth, is counted as staying. A list that's written again keeps the text of each of its hidden dishes. | That a hidden dish only counts as staying if its list stays, and its place in that list |
| The view has only what's named | In a plan, `show`, `ungroup` and `map` show just what they name, and the other calls show nothing more. A menu's field is only read as shown if the compiled lens names it. | Compiling a plan, and leaving hidden fields and dishes out of the view |
| Only changes are rebuilt | A dish that's found unchanged keeps its text, and adds nothing to `rebuilt_size` if it follows the same dish as before. | How much an edit rebuilds in all |
| A merge keeps both sides' changes | When both sides have changed, a merge only succeeds if no conflict was found. Then a field gets the value of each side that changed it. An item that either side added or moved goes in the list that that side chose, and one that either deleted goes in none. An item that the kitchen hides isn't put in the view, and wasn't deleted by the app. | Matching keys, that an item stays if neither side moved or deleted it, which lists stay, their order, and exactly which conflicts there are |
| A conflict's version is the kitchen's, with nothing hidden | A version is taken from the current menu alone, starting at its top or at an item that it shows. | That it's the right field, list or item, that it's there when it should be, and that its hidden fields and items are left out |
| A view's name isn't taken for a hidden field | `filter` and `preset` fail if the plan has given their name to a field or a group of the view, at any depth, unless it already shows, filters or presets the menu's field of that name. | Which failure they give, that they accept other names, and that the view has the names that the plan gave |

### Reading JSON, and the fast paths
- A string, a number, `true`, `false` or `null` is accepted exactly when JSON allows it, apart from the limit on exponents. Reading objects and lists is only tested.
- The fast scanner accepts the same values as the plain one, and finds the same ends. Its shortcut for short values is proved too, except for a number with an exponent.
- A value that the fast comparison calls unchanged has the old view's text, with perhaps some of its Thai escaped.
- When several cores share a long list, a core's part is only used if it starts just where the items before it end. It's then added to the view unchanged.
- The helpers that scan and compare text (the modules syntax, vectors, values, respelling and pointer) never overflow or read out of range, if their callers give them what they require.

The two main fast loops, which call those helpers, are only tested. So are skipping a value by counting its brackets, and guessing where to cut a list.

### The tests
Generated lenses, menus and edits are run against models that share no code with the machine (tests/laws.tests, and core/lens.tests for long lists and several cores):
- The view is the model's. Respelling it gives the original bytes, and so does `restore`.
- An accepted edit gives the model's menu, with every list in the same order, and appears unchanged in the next view.
- An accepted edit that moves a dish, or changes the quotes on keys, leaves every note on its own dish. Only a move under `:within_list` may drop one.
- A refused edit has the path and the reason of one of its real faults.
- In a menu without spaces, an edit rebuilds exactly as many bytes as the model says.
- Damaged text is judged as the standard library's JSON parser judges it.
- A value at the limit on nesting is carried as any other is.

Filters and presets are tried on generated plans whose names collide, and get the answer that the model's view calls for (tests/names.tests).

Generated merges are run against a model too (tests/merge_laws.tests):
- A merge gives the model's menu, or exactly its conflicts and their versions.
- Each version is a piece of the current menu's view.
- An accepted merge undoes neither side's changes, and merging the same edit into its result changes nothing.
- If one side has only respelled its view or added a space to its menu, the merge gives the other side's bytes.

Time and size are only tested. No edit or merge multiplies a menu's long runs of spaces, since a gap of more than 256 bytes isn't copied to a new field, or between items that are added or moved. test/costs.stet times inputs that have two kinds of bulk, such as a long key and many dishes, many deletions and many additions, or a deep value and a large one, and fails if their costs multiply.

Apart from `merge`, the machine is also compared with its untuned version (tests/plain), on generated, damaged and oversized input. The two have to give the same bytes and the same refusals, and read each other's side records.

### Checked at run time
`forward` and `backward` aren't proved never to panic, or to end. They have over 400 checks of their own offsets and tables, which no test has made fail. Most of their loops are shown to end, but not the two main fast loops, two others in the shortcut for new values, the descent to a key's dish, or the recursions that follow the plan. Compiling a plan isn't proved to end either.

Nor is `merge` proved to end, or never to panic. It checks on every call that `backward` accepts the merged view, and would panic if it didn't.

A compiled lens is checked to be well formed, and `backward` and `merge` check that their split is from the same lens. The checksums catch accidents and not forgery. A forged side record can stand for any text, even one that's far larger than itself, so only restore records from your own storage.
