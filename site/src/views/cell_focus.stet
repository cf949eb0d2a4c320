// Moving the focus among the cells. A day's boxes make one column, with a line for each
// compartment.
import extra/data_table/cells { Move }
import ../rules/calendar { school_days_per_week, weekday }
import ../rules/lunchbox { Cell, Compartment }
import ../state

fn position_of(cell: Cell) -> cells.Cell? {
  row = try state.home.children.position(cell.box.child)
  cells.Cell {
    line: row * Compartment.all.size + Int(cell.compartment),
    column: weekday(cell.box.day),
  }
}

fn id_at(position: cells.Cell) -> HtmlName { "cell-{position.line}-{position.column}" }

pub fn id_of(cell: Cell) -> HtmlName? { id_at(try position_of(cell)) }

fn last_position() -> cells.Cell {
  cells.Cell {
    line: state.home.children.size * Compartment.all.size - 1,
    column: school_days_per_week - 1,
  }
}

pub fn move_from(cell: Cell, move: Move) {
  from = position_of(cell) else return
  Window.focus(id_at(from.after(move, last_position(), Compartment.all.size)))
}

// Goes down the day, and from its last cell to the top of the next.
pub fn move_on_from(cell: Cell) {
  from = position_of(cell) else return
  last = last_position()
  if from.line == last.line and from.column < last.column {
    Window.focus(id_at(cells.Cell { line: 0, column: from.column + 1 }))
  } else {
    move_from(cell, :down)
  }
}
