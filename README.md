# lenses
A bytecode machine for lenses: programs that turn a restaurant's menu into an app's view, and carry edits back without losing anything that the view hides. Menus and views are JSON objects.

Add the package to your project with `stet add PATH_TO_THIS_FOLDER menus/lenses`.

```stet
import menus/lenses { Plan }

fn main() {
  dish = Plan()
    .show(["id", "name_th", "baht"])
    .rename("name_th", "name")
    .filter("baht", :at_least(1))

  lens = Plan().map("dishes", "id", dish).compile()
  menu = `{"dishes": [{"id": 1, "name_th": "ผัดไทย", "baht": 60, "note": "ถั่วแยก"}]}`

  split = lens.forward(menu)
  Console.print(split.view)
  // {"dishes":[{"id":1,"name":"ผัดไทย","baht":60}]}

  patch = lens.backward(split, split.view.replace("60", "65"))
  Console.print(patch.apply(menu))
  // {"dishes": [{"id": 1, "name_th": "ผัดไทย", "baht": 65, "note": "ถั่วแยก"}]}

  _ = lens.backward(split, split.view.replace("60", "0")) catch refusal {
    Console.print("{refusal}")
    // /dishes/0/baht wouldn't pass a filter, so its item would vanish from the view
  }
}
```

demo/main.stet is a longer example, which also prints its bytecode. Build it with `stet build demo/main.stet -o tmp/demo`.

## Building a lens
A `Plan` describes the view of one object. Whatever it doesn't show is hidden. A call that makes no sense fails with `BadPlan`.

| Call | What it does |
|-|-|
| `show(names)` | Shows fields of the menu, each with all that it contains. |
| `rename(name, new_name)` | Renames a field of the view. |
| `group(name, members)` | Moves fields of the view into a new object. |
| `ungroup(name, inner)` | Lifts out of a nested object the fields that the plan `inner` shows. |
| `map(name, key, item)` | Shows a list, with the plan `item` for each object in it. `key` is a field of the item's view. |
| `filter(name, test)` | In an item's plan, hides the items that fail a test: `:equals(json)`, `:differs(json)`, `:at_least(n)` or `:at_most(n)`. `name` is the menu's name for the field, which may be hidden. |
| `preset(name, json)` | In an item's plan, gives a hidden field to each item that an edit adds. If you filter on a hidden field, new items usually need this to pass. |
| `compile()` | Returns the `Lens`. |

A key has to be unique in all the lists that its `map` covers, so a dish that moves to another section takes its hidden fields along. Where keys repeat from list to list, as two dishes' "large" options do, pass `:within_list` as a fourth argument.

## Running it
| Call | What it does |
|-|-|
| `lens.forward(menu)` | Returns a `Split`, which has the `view` and a side record of all the rest. |
| `lens.backward(split, edited)` | Returns a `Patch`, with new text for just the branches that changed. |
| `patch.apply(menu)` | Returns the edited menu. It fails with `StaleMenu` if the menu has changed since `forward`, so pass the current one. |
| `split.side_record()` | Returns the side record as bytes. They hold the hidden data, so don't send them to the app. |
| `lens.restore(view, side_record)` | Returns the original menu from those two alone. |

`forward` and `backward` fail with a `Refusal`, which has a `reason` and a `path` (a JSON Pointer). An edit is refused if it has a field that the view doesn't, lacks a group, has a missing or repeated key, uses a hidden item's key, or wouldn't pass a filter. So is one that removes a list with hidden items in it, and that path is in the view from before the edit.

An app can parse the view and write it again in its own way. Spacing, escapes, the order of an object's members and the spelling of a number don't count as edits. Deleting a dish deletes its hidden fields, and so does changing its key.

## How it works
Each kind of object compiles to a routine with two blocks of instructions, which name the same registers. Running forward matches the menu block and builds the view block, and running backward does the opposite. Both work directly on the JSON's bytes.

A call learns the text between one value and the next the first time that it sees it, and after that recognizes it with one vector comparison. The side record stores each distinct layout of an object once. Going backward, an item whose bytes haven't changed is compared but not parsed, and the patch just refers to its place in the menu. A list of more than 256 KB is handled on several cores.

bench/day/main.stet plays a day of edits: 1,000 menus of 50 to 400 dishes and a chain's menu of 100,000 (49 MB), each saved and restored once and then edited 20 times. Half of the edited views are respelled. It gave these times for one call on a shared machine with four cores, where they vary by a fifth from run to run. The whole day took 4.4 s, or about 6 s on one core, and the program peaked at 210 MB.

| Call | A small menu | The chain's |
|-|-:|-:|
| `forward` | 95 µs | 23 ms |
| `backward`, in the view's own spelling | 22 µs | 6 ms |
| `backward`, respelled | 65 µs | 9 ms |
| `apply` | 10 µs | 19 ms |
| `side_record` | 80 µs | 32 ms |
| `restore` | 110 µs | 52 ms |

Learning doesn't pay if no two dishes are laid out alike, and then `forward` is over ten times slower. bench/unusual.stet times that and other odd menus, and bench/main.stet times single edits.

## What's proved, and what's tested
Proved, for calls that don't panic:
- If a lens accepts a menu, putting back the very same view text is accepted, rebuilds nothing and gives the menu byte for byte.
- A patch gives exactly the spans and the new text that were put in it, in order. It refuses a menu exactly when its size or checksum differs from the one that the patch records. Choosing what to put in a patch is only tested.

The plain JSON scanner (core/syntax.stet) is also proved never to read outside its text, given a starting offset inside it. That the vector code agrees with it is only tested.

Everything else is only tested, mostly by running generated lenses, menus and edits against a plain model (tests/laws.tests):
- A view that was only respelled gives the original bytes, and so does `restore`.
- The view has just what the plan shows.
- An accepted edit appears unchanged in the next view, and any other is refused with its path.
- Moved dishes keep their own hidden fields, and hidden dishes survive every edit.
- Only changed branches are rebuilt.

The machine is also compared with its untuned version (tests/plain), on generated, damaged and oversized input. The two have to give the same bytes and the same refusals, and read each other's side records.

The machine's other offsets are checked at run time, and so is that `backward` gets a split from the same lens. The checksums catch accidents and not forgery, so only restore side records from your own storage.
