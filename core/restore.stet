// Joins a view and its saved side record into the menu that they came from, without the original.

import hint
import ./archive { BadSideRecord, Reader, Saved, SavedRow }
import ./bytecode { Program }
import ./layouts { Layouts, StepId }
import ./span { Span }
import ./vectors

type Machine {
  program: read Program,
  saved: Saved,
  view: [u8],
  menu: List<u8> = [],
  // The next row to restore.
  row: SavedRow?,
  // Where the fields of each object that's being restored are in the view, outermost first.
  fields: List<Span> = [],
  // Each shape is parsed once for each routine that has it, into a span of `steps`.
  layouts: Layouts,
  steps: List<StepId> = [],
  paths: Map<(Int, Int), Span> = Map(),
  // For each shape, the routine that had it last, and its path.
  last_paths: List<(Int, Span)?>,
}

internal fn run(program: Program, take saved: Saved, view: [u8]) -> List<u8> {
  var machine = Machine {
    program,
    view,
    row: saved.rows.row_after(SavedRow {}),
    layouts: Layouts(program, :menu),
    last_paths: List.filled(saved.shapes.size, none),
    saved,
  }

  machine.menu.reserve_exact(machine.saved.menu_size + vectors.width)
  machine.restore_items(0)
  machine.menu.extend(machine.saved.trailer)
  take machine.menu
}

// Restores rows for as long as they're this routine's, which is to the end of their list.
simd fn Machine.restore_items(edit self, routine: Int) {
  while (copy @row) is some(row) and row.routine == routine {
    @row = @saved.rows.row_after(row)
    @menu.extend(@saved.shapes[row.gap])

    var record = Reader { bytes: @saved.records, at: row.record }
    if row.is_hidden {
      @menu.extend(record.sized().of(record.bytes))
      continue
    }

    path = @path(routine, record.count())
    first_field = @fields.size
    for _ in 0..@program.routines[routine].field_count {
      size = record.count()
      start = if size == 0 { 0 } else { row.view + record.count() }
      @fields.push(Span { start, end: start + size })
    }

    @menu.push('{')
    for at in path.start..path.end {
      step = @layouts.steps[@steps[at]]
      vectors.append(edit @menu, @layouts.texts, step.text)
      match step.kind {
        :shown => vectors.append(edit @menu, @view, @fields[first_field + step.register])
        :hidden => vectors.append(edit @menu, record.bytes, record.sized())

        // allow(may-not-terminate): it only goes as deep as the lens's plan does.
        :list => @restore_items(step.item_routine)
        :root | :item | :end => {}
      }
    }

    @fields.truncate(first_field)
  }
}

inline fn Machine.path(edit self, routine: Int, shape: Int) -> Span {
  if @last_paths[shape] is some((last_routine, path)) and last_routine == routine { return path }

  path = copy @paths.get((routine, shape)) else @parse_shape(routine, shape)
  @last_paths[shape] = (routine, path)
  path
}

fn Machine.parse_shape(edit self, routine: Int, shape: Int) -> Span {
  hint.no_inline()
  text = @saved.shapes[shape]
  start = @steps.size
  var id = layouts.members_root(routine), at = 1
  while @layouts.steps[id].kind != :end {
    id = @layouts.next(@program, id, text, at) catch _ { fail BadSideRecord {} }
    at += @layouts.text_of(id).size + Int(@layouts.steps[id].kind is :shown | :hidden)
    @steps.push(id)
  }

  path = Span { start, end: @steps.size }
  @paths[(routine, shape)] = path
  path
}
