// Draws a story's vehicles side by side, with a numbered arrow for each move.
import ../rules/fleet { Fleet }
import ../rules/moves { Move, Story }
import ../rules/status { Status }
import ../rules/vehicle { Wheel }
import ./geometry { Curve, Point, bay_width, number_radius }
import ./plan { Plan, WheelLabels }

const bay_spacing = 300.0
const side_room = 90.0
const top_room = 34.0

pub view StoryFigure(story: Story, fleet: Fleet) {
  vehicles = story.vehicles.filter_map(name => fleet.vehicles.get(name))
  width = bay_spacing * F64(vehicles.size - 1) + bay_width + 2.0 * side_room
  height = (vehicles.map(geometry.length_of).max() else 0.0) + top_room + 30.0
  labels = vehicles.flat_map(vehicle => vehicle.wheels()).map(wheel => point_of(story, wheel))
  statuses = Map.of(
    story.moves,
    move => (move.to, if move.is_confirmed { Status.confirmed } else { :moved }),
  )

  <svg
    viewBox="{-side_room} {-top_room} {width} {height}"
    style.max-width="{width}px"
    role="img"
    aria-label="Plan of the moves listed here"
  >
    for index, vehicle in vehicles {
      <g transform="translate({bay_spacing * F64(index)} 0)">
        <text class="name" x={bay_width / 2.0} y="-8">{vehicle.name}</text>
        <Plan vehicle={vehicle} statuses={statuses}/>
      </g>
    }
    for index, move in story.moves { <Arrow story={story} move={move} number={index + 1}/> }
    for index, move in story.moves {
      <Number story={story} move={move} number={index + 1} labels={labels}/>
    }
    // The labels come last, so that nothing hides one.
    for index, vehicle in vehicles {
      <g transform="translate({bay_spacing * F64(index)} 0)">
        <WheelLabels vehicle={vehicle} statuses={statuses}/>
      </g>
    }
  </svg>
}

view Arrow(story: Story, move: Move, number: Int) {
  curve = curve_of(story, move)
  Curve { start, first, second, end } = curve

  <g class="arrow" data-series={number % 6}>
    <path
      class="shaft"
      pathLength="1"
      d="M{start.x} {start.y}C{first.x} {first.y} {second.x} {second.y} {end.x} {end.y}"
    />
    <path
      class="head"
      d="M-2 -7 11 0 -2 7Z"
      transform="translate({end.x} {end.y}) rotate({curve.heading()})"
    />
  </g>
}

// The numbers are drawn after all of the arrows, so that no arrow crosses one.
view Number(story: Story, move: Move, number: Int, labels: List<Point>) {
  curve = curve_of(story, move)
  at = if move.from_wheel() is none { curve.start } else { curve.place_for_number(labels) }

  <g class="arrow" data-series={number % 6}>
    <circle cx={at.x} cy={at.y} r={number_radius}/>
    <text x={at.x} y={at.y}>{number}</text>
  </g>
}

// A tire that comes from no wheel comes in from the side.
fn curve_of(story: Story, move: Move) -> Curve {
  to = point_of(story, move.to)
  if move.from_wheel() is some(from) { return geometry.curve_between(point_of(story, from), to) }
  is_inner = move.to.spot is :left_inner | :right_inner
  reach = if is_inner { 96.0 } else { 72.0 }
  from = Point {
    x: to.x + if move.to.spot.is_left { -reach } else { reach },
    y: to.y + if is_inner { 26.0 } else { -18.0 },
  }

  geometry.straight_line(from, to)
}

fn point_of(story: Story, wheel: Wheel) -> Point {
  bay = story.vehicles.find(wheel.vehicle) else panic("a story names all of its vehicles")
  center = geometry.center(wheel)
  Point { ..center, x: center.x + bay_spacing * F64(bay) }
}
