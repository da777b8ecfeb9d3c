# Notes

## Open questions
- **Should deleting a dish be allowed, when its kitchen notes go with it?** SPEC.md says that edits lose nothing the view hides. A dish's hidden fields are taken to be part of the dish, so deleting it deletes them. Changing a dish's key looks just like deleting it and adding another, so that drops them too.
- **Should deleting a section be allowed, when it holds dishes that a filter hides?** The editor can't know that they're there, so the edit is refused. The same goes for a dish with a hidden option.
- **What is a menu?** SPEC.md names no format, so menus and views are JSON objects.

## Rules that must always hold
1. Putting back an unedited view gives the original menu, byte for byte, including its Thai text.
2. An edit that's accepted appears unchanged in the next view.
3. An edit that couldn't appear unchanged is refused as a whole, with its path.
4. A dish keeps its own hidden fields wherever it's moved, and never gets another dish's.
5. No edit changes or removes a dish that a filter hides.
6. The view shows nothing that the lens doesn't name.
7. Only the branches that an edit changed are rebuilt.
