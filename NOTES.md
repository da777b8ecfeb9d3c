# Notes

## Open questions
- **Should two `map` calls be allowed to have the same key in one menu?** Say that lunch and dinner each have a dish 1. An edit that moves lunch's over dinner's is the very same text as one that deletes lunch's and changes dinner's. It adds nothing, so it's taken as the second, and the dish at dinner has dinner's note. The same goes for 1 and "1" in one list. Rules 4 and 9 can't see such a move. The alternative is for `forward` to refuse a menu that has like keys.

## Rules that must always hold
1. Putting back an unedited view gives the original menu, byte for byte, including its Thai text.
2. An edit that's accepted appears unchanged in the next view.
3. An edit that couldn't appear unchanged is refused as a whole, with its path.
4. A dish that's moved keeps its own hidden fields, or else the edit is refused. The one exception is a move between lists under `:within_list`. It never gets another dish's.
5. No edit changes or removes a dish that a filter hides.
6. The view shows nothing that the lens doesn't name.
7. Only the branches that an edit changed are rebuilt.
8. `restore` gives a menu with the size and the checksum that were saved, or fails with `BadSideRecord`. No record or view makes it panic.
9. No accepted edit loses a hidden field just because a key was written as a string instead of a number, or the other way round.

## Other rules
- Menus and views are JSON objects.
- Deleting a dish is allowed, and its hidden fields go with it.
- Removing a list or an item that holds filtered-out items is refused.
- Side records only come from the owner's own storage, so `restore` has no size limit and no secret key.
- Like keys are compared across levels too. Deleting dish 1, with its note, while adding section 1 is refused, unless either `map` is `:within_list`.
- If an edit keeps a dish and deletes its option, that option isn't deleted along with the dish's old section.
- Values are compared as JSON, so "unchanged" in rule 2 allows another spelling. An edit from 60.50 to 60.5 leaves the menu's 60.50.
- Text is compared by code points, and never normalized. Thai marks that are typed in another order make another key.
- A key is a string or a number, and 1 isn't "1", though the two are alike. Every item needs one, even if it's hidden.
- A shown field that the menu lacks is left out of the view, and an edit may add or remove it. A group is always in the view, even if it's empty.
- A null in place of a mapped list or an ungrouped object counts as missing, and stays until an edit replaces it. It isn't a hidden field, and nor is an empty ungrouped object.
- An ungrouped object stays in the menu when an edit removes its last shown field.
- A missing field only passes `:differs`, and only a number passes `:at_least` or `:at_most`.
- A hidden item stays after the nearest shown item that came before it and is still in its list, or else comes first.
- A new field goes at the end of its object, spaced like its neighbors. A new item is written without spaces.
- An item that's moved or added is spaced as its list's second item was, or as its only one was. A gap of more than 256 bytes isn't copied, and the item just gets a comma.
- A name that the lens uses can't appear twice in one object. Other names can, and are kept.
- A byte order mark is kept in the menu, and isn't in the view.
- A value that's shown or hidden whole can nest 256 levels deep, to protect the stack. The groups and mapped lists around it don't count. A number's exponent can have 18 digits, so that numbers compare exactly.
