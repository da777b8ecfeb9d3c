# Notes

## Open questions
None.

## Rules that must always hold
1. Putting back an unedited view gives the original menu, byte for byte, including its Thai text.
2. An edit that's accepted appears unchanged in the next view. After a merge, the merged view does.
3. An edit that couldn't appear unchanged is refused as a whole, with its path.
4. A dish that's moved keeps its own hidden fields, or else the edit is refused. The one exception is a move between lists under `:within_list`. It never gets another dish's.
5. No edit changes or removes a dish that a filter hides.
6. The view shows nothing that the lens doesn't name.
7. Only the branches that an edit changed are rebuilt.
8. `restore` gives a menu with the size and the checksum that were saved, or fails with `BadSideRecord`. No record or view makes it panic.
9. No accepted edit loses a hidden field just because a key was written as a string instead of a number, or the other way round.
10. An accepted merge keeps every value that either side changed and every item that either added or moved to another list, and brings back none that either deleted.
11. Merging an unedited view gives the current menu, and merging into an unchanged menu gives `backward`'s answer, both byte for byte.
12. Merging the same edit again, into its own result, changes nothing.
13. A conflict never holds a hidden name or value.
14. A merge's time grows in step with size, however many changes or conflicts there are.
15. A conflict's version is what the kitchen has now, with none of the app's changes in it.
16. A filter or a preset on a name that the item's view already has is never taken for a hidden field that the plan hasn't named, however the view is grouped.
17. No edit or merge multiplies a menu's long runs of spaces.

## Other rules
- Menus and views are JSON objects.
- Deleting a dish is allowed, and its hidden fields go with it.
- Removing a list or an item that holds filtered-out items is refused.
- Side records only come from the owner's own storage, so `restore` has no size limit and no secret key.
- Like keys are compared across levels too. Deleting dish 1, with its note, while adding section 1 is refused, unless either `map` is `:within_list`.
- If an edit keeps a dish and deletes its option, that option isn't deleted along with the dish's old section.
- Values are compared as JSON, so "unchanged" in rule 2 allows another spelling. An edit from 60.50 to 60.5 leaves the menu's 60.50.
- Text is compared by code points, and never normalized. Thai marks that are typed in another order make another key.
- A key is a string or a number, and 1 isn't "1", though the two are alike. Every item needs one, even if it's hidden.
- A shown field that the menu lacks is left out of the view, and an edit may add or remove it. A group is always in the view, even if it's empty.
- A null in place of a mapped list or an ungrouped object counts as missing, and stays until an edit replaces it. It isn't a hidden field, and nor is an empty ungrouped object.
- An ungrouped object stays in the menu when an edit removes its last shown field.
- A filter or a preset on the menu's name for a mapped list or an ungrouped object fails as `:already_used`, even if the view has that name too.
- A filter or a preset in `ungroup`'s inner plan is for a field of the nested object, so its name is only checked against what that inner plan shows.
- A missing field only passes `:differs`, and only a number passes `:at_least` or `:at_most`.
- A hidden item stays after the nearest shown item that came before it and is still in its list, or else comes first.
- A new field goes at the end of its object, spaced as the object's last field was. A new item is written without spaces.
- A new field doesn't copy a gap of more than 256 bytes, and just gets the comma or the colon. The gaps before and after a name are judged separately, each with its comma or colon. The gap before an object's first field has no comma, so 256 spaces there are copied, and a new field that comes first gets nothing in place of more.
- An item that's moved or added is spaced as its list's second item was, or as its only one was. A gap of more than 256 bytes isn't copied, and the item just gets a comma.
- A name that the lens uses can't appear twice in one object. Other names can, and are kept.
- A byte order mark is kept in the menu, and isn't in the view.
- A value that's shown or hidden whole can nest 256 levels deep, to protect the stack. The groups and mapped lists around it don't count. A number's exponent can have 18 digits, so that numbers compare exactly.
- If the app touched an item that the kitchen hid, that's only Gone. The hidden item's fields, list and order never Clash.
- If the app removes a list and the kitchen adds a hidden item to it, that's a Clash at the list.
- If one side removes a list and the other only reorders it or takes items out, the list is removed.
- A Clash at a field or a list that the app removed has the path that it would have in the edited view.
- The items inside a Gone, Deleted or Taken one are each judged too. Two items with the same key have the same lists, even if that key is Taken.
- To a merge, an item that the kitchen stops hiding is one that the kitchen added to the view.
- The kitchen doesn't touch an item by respelling its hidden fields, or by putting them in another order.
- A conflict finds the kitchen's item as the merge does. So there's no version of one that the kitchen moved to another `map` call's list or under `:within_list`, or whose key's quotes it changed.
- An item that the kitchen hid has no version, whatever the conflict's kind. So at a Gone, the app can't tell a sold-out dish from a removed one.
- A list whose items are all hidden has the version `[]`. A null in place of a mapped list has no version.
