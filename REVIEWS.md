# Reviews

## 2027-01-09, at 05c4820
**No bug found.**

### What I tried
All of it ran through throwaway callers, on a processor with AVX-512.
- About 50,000 generated lenses and menus, with 200,000 edits and nearly as many merges, against a model written from README.md and the tickets. It compared views, menus, whether an edit is refused, and each conflict's path, kind and version. Each menu was saved and restored, and each accepted merge was repeated into its own result. Some lenses were ten lists deep, and about 250 menus were drawn with thousands of items.
- About 700,000 damaged or cut-off menus and views. None caused a panic, and no bad JSON was accepted.
- Odd names and keys (Thai, zero-width spaces, half a surrogate pair, `-0`, `1e16`), values nested 255 to 257 deep, sizes around 128 bytes, 8 KB and 64 KB, and a lens with 200 fields.
- 25 kinds of bulk at 100,000 and 400,000 dishes, such as a menu inside a menu, no two layouts alike, and every dish moved or in conflict. Time grew about in step with size. The slowest whole run took under 6 s.
- README.md's examples after `stet add`, eight merges of one split at once, a patch applied twice, and a side record cut at every byte.

### For the owner to decide
I saw each of these. They follow from limits that README.md or NOTES.md gives, so I don't count them as bugs, but they could hurt a user. The lens maps "dishes" by "id", shows "id" and "baht", and hides a dish whose "out" is true.

1. **An app that edits nothing can lose a dish's notes.** JavaScript rounds a large id when it parses the view. So for `{"dishes":[{"id":9007199254740993,"baht":60,"note":"ถั่วแยก"}]}`, Node's `JSON.stringify(JSON.parse(view))` is accepted, and gives `{"dishes":[{"id":9007199254740992,"baht":60}]}`. The note is also lost if an app turns the key `"007"` into `7`, or normalizes the order of a key's Thai marks. Each is a changed key that isn't alike, yet README.md says that an app can parse the view and write it again. Should these be refused, or should README.md say to keep large ids in strings?
2. **A deleted or sold-out dish comes back if its key gains quotes.** The old menu has `{"id":2,"baht":50}`. If one side deletes it and the other only writes its id as `"2"`, the merge has `{"id":"2","baht":50}`, with no conflict. And if dish 2 is sold out, `backward` accepts a new dish `"2"`, where it refuses `2`. You've accepted the first for a move to another `map`'s list. Does that go for quotes too?
3. **A conflict can't always say what the kitchen did.** The app sets dish 2 to 52, and the kitchen marks it sold out, writes its id as `"2"` or moves it to another `map`'s list. Each is a Gone with no version, just as if the dish were removed. A Taken at a sold-out dish has none either. If the kitchen only changed a note, a Deleted's version is the very dish that the app deleted. NOTES.md's open question is about the sold-out case.

Two more can lose a note, and you've already accepted them. A dish that's moved under `:within_list` drops its note. Lunch's dish 1, moved over dinner's dish 1, ends up with dinner's note.
