// A compiled lens, and the calls that run it.

import ./bytecode { Program }

pub type Lens { internal program: Program }

// Returns the lens's bytecode, with one instruction on each line.
pub fn Lens.listing(self) -> Text { @program.listing() }
