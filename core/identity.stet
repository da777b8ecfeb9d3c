// Says where an item's key has to be unique, and so when two items are the same one. An `Owner` is
// whatever the caller knows an object that has lists by.

import ./bytecode { Program }
import ./values

// The items whose keys are compared with one another.
internal type Scope<Owner: Plain + Key> =
  // Those of every `map` that isn't `:within_list`.
  | menu
  // Those of one list, given its items' routine and the object that has it.
  | list(Int, Owner)

internal inline fn scope_of<Owner: Plain + Key>(
  program: Program,
  routine: Int,
  owner: Owner,
) -> Scope<Owner> {
  if program.routines[routine].is_keyed_per_list() { :list(routine, owner) } else { :menu }
}

// An item among all of a menu's. Different `map` calls never share an item, even in one scope.
internal data Identity<Owner: Plain + Key> { routine: Int, scope: Scope<Owner>, key: List<u8> }

// `key` is JSON, in any spelling.
internal inline fn identity_of<Owner: Plain + Key>(
  program: Program,
  routine: Int,
  owner: Owner,
  key: [u8],
) -> Identity<Owner> {
  Identity { routine, scope: scope_of(program, routine, owner), key: values.canonical(key) }
}
