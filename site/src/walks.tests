import ./geometry { Line, Point }
import ./routes { Route }

// Two steps east and one south, with a rope a quarter of the way through the second.
const walk = along(
  Route {
    points: [
      Point { x: 1, y: 1 },
      Point { x: 3, y: 1 },
      Point { x: 5, y: 1 },
      Point { x: 5, y: 3 },
    ],
    trips: 1,
  },
  [Line { from: Point { x: 2, y: 4 }, to: Point { x: 4, y: 0 } }],
)

test "a trip is where the rope meets the path" {
  expect walk.trips == [1.25]
  expect walk.spot_at(1.25) == Spot { x: 3.5, y: 1.0 }
}

test "a camper sleeps, walks, lies where they fell, and then goes on" {
  stages = [-0.1, 0.1, 0.5, 1.5, 2.0, 2.2].map(seconds => walk.pose_at(seconds).stage)
  expect stages == [:asleep, :walking, :fallen, :fallen, :walking, :arrived]
  expect walk.pose_at(0.1).falls == 0
  expect walk.pose_at(1.0).spot == Spot { x: 3.5, y: 1.0 }
  expect walk.pose_at(walk.seconds() + 0.01)
    == Pose { stage: :arrived, spot: Spot { x: 5.0, y: 3.0 }, heading: 90.0, falls: 1 }
}

test "two ropes on one step are two falls, in the order that they're met" {
  step = Route { points: [Point { x: 1, y: 1 }, Point { x: 3, y: 1 }], trips: 2 }
  far = Line { from: Point { x: 2, y: 4 }, to: Point { x: 3, y: -2 } }
  near = Line { from: Point { x: 2, y: 0 }, to: Point { x: 1, y: 2 } }
  twice = along(step, [far, near])
  expect twice.trips == [0.25, 0.75]
  poses = [0.05, 0.5, 1.3, 2.0, 2.5, 2.6].map(seconds => twice.pose_at(seconds))
  expect poses.map(pose => (pose.stage, pose.falls))
    == [(:walking, 0), (:fallen, 1), (:walking, 1), (:fallen, 2), (:walking, 2), (:arrived, 2)]
}

test "from a door to its doormat is half a step, and a rope may be in the door itself" {
  points = [Point { x: 4, y: 3 }, Point { x: 5, y: 3 }, Point { x: 5, y: 5 }]
  in_the_door = Line { from: Point { x: 4, y: 7 }, to: Point { x: 4, y: 0 } }
  on_the_lawn = Line { from: Point { x: 9, y: 4 }, to: Point { x: 2, y: 4 } }
  out = along(Route { points, trips: 2 }, [on_the_lawn, in_the_door])
  expect out.trips == [0.0, 1.0] and out.steps() == 1.5
  expect out.pose_at(0.0)
    == Pose { stage: :fallen, spot: Spot { x: 4.0, y: 3.0 }, heading: 0.0, falls: 1 }
  expect out.spot_at(0.25) == Spot { x: 4.5, y: 3.0 }
    and out.spot_at(1.0) == Spot { x: 5.0, y: 4.0 }
}
