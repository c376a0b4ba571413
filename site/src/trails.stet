// The dotted paths that the campers will take, with a cross wherever one would trip.
import ./drawing
import ./walks { Walk }

// This is the gap between a path's dots in trails.css.
const dot_spacing = 15

pub view Trails(walks: List<Walk>) {
  for number, walk in walks key number {
    // Each path's dots are shifted along a little, so that campers who share a way all show.
    <polyline
      class="trail camper-{number}"
      points={walk.points.map(point => drawing.pair(point)).join(" ")}
      stroke-dashoffset={-number * dot_spacing / walks.size}
    />
  }
}

pub view TripMarks(walks: List<Walk>) {
  for number, walk in walks key number {
    for i, trip in walk.trips key i {
      <g class="trip" transform={drawing.place_spot(walk.spot_at(trip))}>
        <circle r="10"/>
        <path d="M -4 -4 l 8 8 m 0 -8 l -8 8"/>
      </g>
    }
  }
}
