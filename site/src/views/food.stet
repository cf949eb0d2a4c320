// Pictures of the dishes, and of a packed box. Each dish is drawn in a square that's 40 units wide.
import ../rules/dish { Color, Dish, Shape }
import ../rules/lunchbox { Compartment, Lunchbox }
import ../state

// The body is filled with the dish's color, the marks are lines on it, and the garnish has a color
// of its own.
data Drawing { body: Text, marks: Text = "", garnish: Text = "", garnish_color: Literal = "none" }

const leaf: Literal = "#3f7d3a"
const cream: Literal = "#fff3d1"

fn disc(x: Int, y: Int, radius: Int) -> Text {
  arc = "a{radius} {radius} 0 1 0"
  "M{x - radius} {y}{arc} {radius * 2} 0{arc} {-radius * 2} 0z"
}

fn drawing_of(shape: Shape) -> Drawing {
  match shape {
    :rice => Drawing {
      body: "M12 4h16q9 0 9 9v14q0 9-9 9H12q-9 0-9-9V13q0-9 9-9z",
      marks: "M10 11l2 1M27 10l2-1M30 21l1 2M9 23l1-2M15 30l2-1M26 29l2 1M19 9h2",
      garnish: disc(20, 20, 4),
      garnish_color: "#d1364a",
    }
    :onigiri => Drawing {
      body: "M14 8q6-8 12 0l10 17q5 11-7 11H11q-12 0-7-11z",
      marks: "M18 13l2-1M24 17l1 2M13 19l1-1",
      garnish: "M13 23h14v13H13z",
      garnish_color: "#25372c",
    }
    :noodles => Drawing {
      body: disc(20, 20, 17),
      marks: "M8 15q6-6 12-1t12 0M6 21q7-6 14 0t14 0M9 28q5-6 11-1t11 0",
      garnish: "M17 9l7 2-2 4-6-2zM11 22l5 1-1 4-5-2zM25 24l5-2 1 4-5 1z",
      garnish_color: "#8cc152",
    }
    :patty => Drawing {
      body: "M3 20q0-14 17-14t17 14-17 14T3 20z",
      marks: "M10 26l3 2M19 29h3M28 27l2-2",
      garnish: "M10 16q3-6 10-5t10 4q1 5-5 5t-7 2-8-6z",
      garnish_color: "#c2321f",
    }
    :nuggets => Drawing {
      body: "M4 13q0-9 9-9l7 3q4 9-3 13-12 3-13-7zM22 14q4-6 11-3 6 5 3 13-6 5-12 0-3-4-2-10zM9 27q3-6 11-4 8 3 5 11-6 5-14 2-3-4-2-9z",
      marks: "M9 10l2 2M15 13l1 2M28 16l2 1M31 21l-2 1M14 29l2-1M19 32h2",
    }
    :fillet => Drawing {
      body: "M3 27Q6 9 26 8q10 0 11 8-1 5-9 6-10 1-15 9-7 5-10-4z",
      marks: "M11 18q3 2 3 7M18 13q3 3 3 7M26 11q3 3 2 8",
      garnish: "M3 27Q6 9 26 8q8 0 10 5-4-3-10-2Q9 12 5 30z",
      garnish_color: "#7b7f86",
    }
    :sausage => Drawing {
      body: "M10 15q0-11 10-11t10 11v7q1 6 7 8-3 6-10-1 1 7-3 8-3-1-4-7-1 6-4 7-4-1-3-8-7 7-10 1 6-2 7-8z",
      marks: "M18 20q2 2 4 0",
      garnish: disc(16, 15, 1) + disc(24, 15, 1),
      garnish_color: "#2a1a14",
    }
    :roll => Drawing {
      body: "M10 4h20q6 0 6 7t-6 8H10q-6-1-6-8t6-7zM10 21h20q6 1 6 8t-6 7H10q-6 0-6-7t6-8z",
      marks: "M22 12h-8q-4-4 1-4h12q6 3 0 7H12M22 29h-8q-4-4 1-4h12q6 3 0 7H12",
    }
    :strips => Drawing {
      body: "M4 24q-2-9 6-12 3-7 11-6 9-1 11 7 7 5 4 13-3 8-16 8T4 24z",
      marks: "M9 22l12-11M12 28l17-13M20 30l12-8M11 14l12 12M23 10l8 17",
      garnish: disc(16, 19, 1) + disc(25, 21, 1) + disc(21, 14, 1) + disc(18, 27, 1),
      garnish_color: cream,
    }
    :florets => Drawing {
      body: "M9 25q-8-2-5-10 1-4 5-4 1-8 9-7 3-2 7 1 6 0 6 6 7 2 5 9-1 5-7 5-4 3-9 1-6 2-11-1z",
      marks: "M10 17q2-3 5-1M19 11q3-2 5 1M24 19q3-2 5 0",
      garnish: "M13 24l5 2 2-4 2 4 5-2-3 7v6h-8v-6z",
      garnish_color: "#b5d57f",
    }
    :beans => Drawing {
      body: "M3 19q2-8 9-8 3-5 10-4 6-5 14-2-1 8-9 9-4 5-10 4-6 5-14 1zM4 35q2-8 9-8 3-5 10-4 6-5 14-2-1 8-9 9-4 5-10 4-6 5-14 1z",
      marks: "M9 16l3-1M18 13l3-1M27 9l3-1M10 32l3-1M19 29l3-1M28 25l3-1",
    }
    :scoop => Drawing {
      body: "M4 27Q3 6 20 6t16 21q1 7-6 6-4 3-10 1-6 2-10-1-7 1-6-6z",
      marks: "M10 26q3 2 5 0M25 28q3 1 5-1M17 11q3-1 5 0",
      garnish: "M12 16h4v3h-4zM24 15h3v4h-3zM19 22h3v3h-3z",
      garnish_color: "#ee8434",
    }
    :berries => Drawing {
      body: disc(12, 25, 10) + disc(28, 16, 10),
      marks: "M6 27q1 4 5 5M34 18q-1 4-5 5",
      garnish: "M12 13l2 4 4-1-3 4 1 3-4-2-4 2 1-3-3-4 4 1zM28 4l2 4 4-1-3 4 1 3-4-2-4 2 1-3-3-4 4 1z",
      garnish_color: leaf,
    }
    :strawberry => Drawing {
      body: "M20 10q14-4 14 7-1 12-14 20Q7 29 6 17q0-11 14-7z",
      marks: "M12 19v1M20 20v1M28 19v1M16 26v1M24 26v1M20 31v1",
      garnish: "M19 3h2l1 5 8 1-5 3 1 4-6-3-6 3 1-4-5-3 8-1z",
      garnish_color: leaf,
    }
    :wedges => Drawing {
      body: "M3 17Q6 3 19 3t14 10zM7 34q3-14 16-14t14 10z",
      garnish: "M7 16q3-9 12-9t10 6zM11 33q3-9 12-9t10 6z",
      garnish_color: "#ffe3a1",
    }
  }
}

table paint(color: Color) -> Literal {
  :white  => "#fffdf6"
  :yellow => "#f8d458"
  :orange => "#f19a3e"
  :red    => "#e2493b"
  :pink   => "#f7a088"
  :green  => "#62a845"
  :brown  => "#b9783f"
  :purple => "#8d5a9e"
}

view Strokes(shape: Shape, color: Color) {
  live drawing = drawing_of(shape)

  <path class="body" d={@drawing.body} fill={paint(color)}/>
  <path class="marks" d={@drawing.marks}/>
  <path d={@drawing.garnish} fill={@drawing.garnish_color}/>
}

pub view Food(shape: Shape, color: Color) {
  <svg class="food" viewBox="0 0 40 40" aria-hidden="true">
    <Strokes shape={shape} color={color}/>
  </svg>
}

pub view DishIcon(dish: Dish) {
  <Food shape={dish.shape} color={dish.color}/>
}

data Well { x: Int, y: Int, width: Int, height: Int, helpings: Int = 1 }

table well_for(compartment: Compartment) -> Well {
  :rice        => Well { x: 0, y: 0, width: 68, height: 72 }
  :main        => Well { x: 71, y: 0, width: 82, height: 38, helpings: 2 }
  :first_side  => Well { x: 71, y: 41, width: 39, height: 31 }
  :second_side => Well { x: 113, y: 41, width: 40, height: 31 }
  :treat       => Well { x: 156, y: 0, width: 44, height: 72 }
}

// The box as the child will see it.
pub view Tray(box: Lunchbox) {
  <svg class="tray" viewBox="0 0 200 72" aria-hidden="true">
    for cell in box.cells() key cell.compartment {
      well = well_for(cell.compartment)
      dish = state.home.dish_in(cell)
      <rect
        class="well well-{cell.compartment.name}"
        class.filled={dish is not none}
        x={well.x}
        y={well.y}
        width={well.width}
        height={well.height}
        rx="9"
      />
      if dish is some(packed) {
        <Helpings dish={packed} well={well} key={packed.name}/>
      }
    }
  </svg>
}

view Helpings(dish: Dish, well: Well) {
  live size = min(well.width / well.helpings, well.height) - 3
  live left = well.x + (well.width - @size * well.helpings) / 2

  <g class="helpings" data-shape={dish.shape.name}>
    for i in 0..well.helpings {
      <svg
        viewBox="0 0 40 40"
        x={@left + i * @size}
        y={well.y + (well.height - @size) / 2}
        width={@size}
        height={@size}
      >
        <Strokes shape={dish.shape} color={dish.color}/>
      </svg>
    }
  </g>
}
