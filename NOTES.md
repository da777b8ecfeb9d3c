# Notes

## Rules that must always hold
1. Putting back an unedited view gives the original menu, byte for byte, including its Thai text.
2. An edit that's accepted appears unchanged in the next view, and after a merge, the merged view does. Values are compared as JSON, so an edit from 60.50 to 60.5 leaves the menu's 60.50.
3. An edit that couldn't appear unchanged is refused as a whole, with its path.
4. No accepted edit loses a hidden field just because its dish was moved, or a key was written as a string instead of a number or the other way round. The one exception is a move between lists under `:within_list`. A dish never gets another's hidden fields.
5. No edit changes or removes a dish that a filter hides.
6. The view shows nothing that the lens doesn't name.
7. Only the branches that an edit changed are rebuilt.
8. `restore` gives a menu with the size and the checksum that were saved, or fails with `BadSideRecord`. No record or view makes it panic.
9. An accepted merge keeps every value that either side changed and every item that either added or moved to another list, and brings back none that either deleted.
10. Merging an unedited view gives the current menu, and merging into an unchanged menu gives `backward`'s answer, both byte for byte.
11. Merging the same edit again, into its own result, changes nothing.
12. A conflict never holds a hidden name or value. Its version is what the kitchen has now, with none of the app's changes in it.
13. A merge's time grows in step with size, however many changes or conflicts there are.
14. A filter or a preset on a name that the item's view already has is never taken for a hidden field that the plan hasn't named, however the view is grouped.
15. No edit or merge multiplies a menu's long runs of spaces.

## Other rules

### Plans
- A filter or a preset on the menu's name for a mapped list or an ungrouped object fails as `:already_used`, even if the view has that name too. One in `ungroup`'s inner plan is for a field of the nested object, so its name is only checked against what that inner plan shows.
- A missing field only passes `:differs`, and only a number passes `:at_least` or `:at_most`.

### Menus and views
- A key is a string or a number, and 1 isn't "1". Every item needs one, even if it's hidden.
- Text is compared by code points, and never normalized. Thai marks that are typed in another order make another key.
- A shown field that the menu lacks is left out of the view, and an edit may add or remove it. A group is always in the view, even if it's empty.
- A null in place of a mapped list or an ungrouped object counts as missing, and stays until an edit replaces it. It isn't a hidden field, and nor is an empty ungrouped object.
- A name that the lens uses can't appear twice in one object. Other names can, and are kept.
- A byte order mark is kept in the menu, and isn't in the view.
- The limit on nesting is for each value that's shown or hidden whole, and protects the stack. The limit on exponents lets numbers compare exactly.

### Edits
- Like keys are compared across levels too. Deleting dish 1, with its note, while adding section 1 is refused, unless either `map` is `:within_list`.
- If an edit keeps a dish and deletes its option, that option isn't deleted along with the dish's old section.
- An ungrouped object stays in the menu when an edit removes its last shown field.
- A hidden item stays after the nearest shown item that came before it and is still in its list, or else comes first.
- A new field goes at the end of its object, spaced as the last field was. An item that's moved or added is spaced as its list's second item was, or as its only one was, and a new one has no spaces inside. A gap of more than 256 bytes isn't copied, and leaves just the comma or colon that's needed. Each gap is measured separately, with its comma or colon. The gap before a first field or item has neither, so 256 spaces there are copied.

### Merges
- If the app touched an item that the kitchen hid, that's only `:gone`. The hidden item's fields, list and order never clash.
- If one side removes a list and the other adds to it, even a hidden item, they clash at the list. If the other only reorders it or takes items out, the list is removed.
- A clash at a field or a list that the app removed has the path that it would have in the edited view.
- The items inside a `:gone`, `:deleted` or `:taken` one are each judged too. Two items with the same key have the same lists, even if that key is taken.
- An item that the kitchen stops hiding is one that the kitchen added to the view.
- The kitchen doesn't touch an item by respelling its hidden fields, or by putting them in another order.
- A conflict has no version of what the merge doesn't find in the current view. That includes a null in place of a mapped list, and an item that the kitchen moved to another `map` call's list or under `:within_list`, or whose key's quotes it changed. So at a `:gone`, the app can't tell those or a sold-out dish from a removed one. A list whose items are all hidden is still there, as `[]`.
