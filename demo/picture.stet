// Draws solved scenes side by side, as SVG.
import markup
import reach { Point, Position, Solution, Target }
import vectors { vec2 }

const columns = 3
const panel_size = 340
const pixels_per_unit = 40.0

pub data Scene { title: Text, before: List<Position>, targets: List<Target>, solution: Solution }

pub fn draw(scenes: [Scene]) -> Html {
  panels = List.filled_by(scenes.size, index => panel(scenes[index], index))
  width = columns * panel_size
  height = scenes.size.ceil_div(columns) * panel_size
  """
    <svg xmlns="http://www.w3.org/2000/svg" width="{width}" height="{height}"
      font-family="sans-serif" text-anchor="middle" stroke-linecap="round">
    <rect width="100%" height="100%" fill="white"/>{panels}</svg>
    """
}

// The old pose is gray, and a joint that's at its limit is orange.
fn panel(scene: Scene, place: Int) -> Html {
  solution = scene.solution
  var shapes = scene.before.map(position => bone(position, "gainsboro"))
  for position in solution.positions { shapes.push(bone(position, "steelblue")) }
  for index, position in solution.positions {
    fill = if solution.at_limit.has(index) { "orange" } else { "white" }
    shapes.push(circle(position.start, 5, "steelblue", fill))
  }

  for index, target in scene.targets {
    color = if solution.gaps[index].is_reached { "seagreen" } else { "crimson" }
    shapes.push(circle(target.at, 9, color, "none"))
  }

  """
    <g transform="translate({place % columns * panel_size} {place / columns * panel_size})">
    <text x="{panel_size / 2}" y="24" font-weight="bold">{scene.title}</text>
    <text x="{panel_size / 2}" y="42" font-size="13" fill="gray">{caption(solution)}</text>
    {shapes}</g>
    """
}

pub fn caption(solution: Solution) -> Text {
  solution.gaps
    .map(gap => if gap.is_reached { "reached" } else { "{gap.distance.to_fixed(2)} away" })
    .join(", ")
}

fn bone(position: Position, color: Str) -> Html {
  from = to_pixels(position.start)
  to = to_pixels(position.tip)
  "<line x1='{from.x}' y1='{from.y}' x2='{to.x}' y2='{to.y}' stroke='{color}' stroke-width='7'/>"
}

fn circle(center: Point, radius: Int, color: Str, fill: Str) -> Html {
  at = to_pixels(center)
  "<circle cx='{at.x}' cy='{at.y}' r='{radius}' stroke='{color}' stroke-width='2' fill='{fill}'/>"
}

// The origin is near the bottom of a panel, and y points up.
fn to_pixels(point: Point) -> Point {
  origin = vec2(0.5, 0.92) * F64(panel_size)
  (origin + vec2(point.x, -point.y) * pixels_per_unit).map(value => value.round_to(1))
}
