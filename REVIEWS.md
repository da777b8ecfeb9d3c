# Reviews

## 2027-01-09, at 05c4820
**No bug found.**

### What I tried
All of it ran through throwaway callers, on a processor with AVX-512.
- About 50,000 generated lenses and menus, with 200,000 edits and nearly as many merges, against a model written from README.md and the tickets. It compared views, menus, whether an edit is refused, and each conflict's path, kind and version. Each menu was saved and restored, and each accepted merge was repeated into its own result. Some lenses were ten lists deep, and about 250 menus were drawn with thousands of items.
- About 700,000 damaged or cut-off menus and views. None caused a panic, and no bad JSON was accepted.
- Odd names and keys (Thai, zero-width spaces, half a surrogate pair, `-0`, `1e16`), values nested 255 to 257 deep, sizes around 128 bytes, 8 KB and 64 KB, and a lens with 200 fields.
- 25 kinds of bulk at 100,000 and 400,000 dishes, such as a menu inside a menu, no two layouts alike, and every dish moved or in conflict. Time grew about in step with size. The slowest whole run took under 6 s.
- README.md's examples after `stet add`, eight merges of one split at once, a patch applied twice, and a side record cut at every byte.

### For the owner to decide
I saw each of these. They follow from limits that README.md or NOTES.md gives, so I don't count them as bugs, but they could hurt a user. The lens maps "dishes" by "id", shows "id" and "baht", and hides a dish whose "out" is true.

1. **An app that edits nothing can lose a dish's notes.** JavaScript rounds a large id when it parses the view. So for `{"dishes":[{"id":9007199254740993,"baht":60,"note":"ถั่วแยก"}]}`, Node's `JSON.stringify(JSON.parse(view))` is accepted, and gives `{"dishes":[{"id":9007199254740992,"baht":60}]}`. The note is also lost if an app turns the key `"007"` into `7`, or normalizes the order of a key's Thai marks. Each is a changed key that isn't alike, yet README.md says that an app can parse the view and write it again. Should these be refused, or should README.md say to keep large ids in strings?
2. **A deleted or sold-out dish comes back if its key gains quotes.** The old menu has `{"id":2,"baht":50}`. If one side deletes it and the other only writes its id as `"2"`, the merge has `{"id":"2","baht":50}`, with no conflict. And if dish 2 is sold out, `backward` accepts a new dish `"2"`, where it refuses `2`. You've accepted the first for a move to another `map`'s list. Does that go for quotes too?
3. **A conflict can't always say what the kitchen did.** The app sets dish 2 to 52, and the kitchen marks it sold out, writes its id as `"2"` or moves it to another `map`'s list. Each is a Gone with no version, just as if the dish were removed. A Taken at a sold-out dish has none either. If the kitchen only changed a note, a Deleted's version is the very dish that the app deleted. NOTES.md's open question is about the sold-out case.

Two more can lose a note, and you've already accepted them. A dish that's moved under `:within_list` drops its note. Lunch's dish 1, moved over dinner's dish 1, ends up with dinner's note.

## 2027-01-09, again, at a526a03
**No bug found.**

### What I tried
I looked where the review above didn't, through throwaway callers.
- **Other processors.** Builds without AVX-512, on 1 to 16 threads, gave the same bytes as the usual build. So did JavaScript and Wasm, on a sample. The day's benchmark was no slower without AVX-512. I didn't try ARM.
- **Large, uneven menus,** against my own model. There were 313, and 236 were over 256 KB, with long lists inside long or hidden ones, values of up to 270 KB and five styles of spacing. Each was restored, edited twice and merged. Another 1,200 edits and merges ran in chains of six, each on the last one's result.
- **The builder.** 40,000 random orders of its calls over just six names, so that menu, view and group names collide, each with a view, an edit and a merge.
- **Names** with nearly every character up to U+10FFF, raw on one side and escaped on the other.
- **Upgrades.** 450 side records that were saved by three earlier versions (9cc6875, 233a7b7 and 5025be5) were all restored exactly.
- **Menus of 2.3 GB and 4.4 GB** were split, restored and edited correctly, in 10 s and 15 s.

### For the owner to decide
I saw each of these. They follow from rules that README.md or NOTES.md gives, so I don't count them as bugs, but they could hurt a user. The lens maps "dishes" by "id", and shows "id" and "baht".

1. **A saved menu can't be restored after a small change to the lens or the view's spacing.** Save the view and side record of `{"dishes":[{"id":1,"baht":60,"note":"ถั่วแยก"}]}`. `restore` fails with `BadSideRecord` if the lens gains a preset or a filter, or shows `["baht", "id"]` in that order. It also fails if the view comes back with spaces, as from a database's JSON column. Someone who kept only those two needs the old lens and the view's exact bytes to get the notes back. Should README.md say so? An unsaved split makes `backward` panic with the reordered lens, though `Split.is_from` can test for that first.
2. **Renaming a section can drop all its dishes' notes.** Let sections be mapped by "id", and their dishes `:within_list`. For `{"sections":[{"id":"a","dishes":[{"id":1,"baht":60,"note":"x"}]}]}`, an edit that only changes `"a"` to `"b"` is accepted, and the note is gone. You've accepted that for a dish that's moved, but here the person moved no dish.
3. **A merge can put a price on another dish, if the kitchen reuses a key.** Let the lens show "name" too. The app sets dish 1, ผัดไทย, from 60 to 65. The kitchen replaces it with ต้มยำ at 60, also as dish 1. The merge gives ต้มยำ at 65, with no conflict. Should README.md say never to reuse a key?
4. **A filter on a view's name isn't always caught.** After `rename("baht", "price")`, `filter("price", :differs("60"))` fails with `BadPlan`. But it's accepted if it comes before the rename, or after `group("cost", ["price"])`. It then tests a hidden "price" that no dish has, so a dish at 60 is shown.
5. **New fields do multiply a long run of spaces.** README.md says that an edit doesn't, but NOTES.md has each new field spaced like its neighbors, with no limit. With 100,000 spaces before a dish's `"id"`, and a lens that shows 40 more fields, adding them all takes the menu from 100 KB to 4.1 MB. Should the 256-byte limit for items go for fields too? I doubt that a real menu has such a run.
