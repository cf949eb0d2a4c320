// The cells of the grid: one compartment of one child's box, on one day.
import json { Json }
import ./calendar { Day }
import ./child { ChildId }
import ./dish { Course }

pub table Compartment | label: Str | course: Course {
  rice                | "Rice"     | :staple
  main                | "Main"     | :main
  first_side          | "Side 1"   | :side
  second_side         | "Side 2"   | :side
  treat               | "Treat"    | :fruit
}

pub data Lunchbox { day: Day, child: ChildId }
pub data Cell { box: Lunchbox, compartment: Compartment }

pub Lunchbox is Json
pub Cell is Json

pub fn Lunchbox.cells(self) -> List<Cell> {
  claim every cell: Cell { result.has(cell) == (cell.box == self) }

  Compartment.all.map(compartment => Cell { box: self, compartment })
}
