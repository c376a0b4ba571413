// The night's clock, and where it has got each camper to.
import ./game
import ./walks { Pose }

const seconds_to_get_dark = 1.2
const seconds_between_campers = 0.7

var seconds = 0.0

pub live poses: List<Pose> = List.filled_by(game.paths.size, number => pose_of(number))
pub live is_over = game.is_night and @poses.all(pose => pose.stage == :arrived)

fn start_time(number: Int) -> F64 { seconds_to_get_dark + F64(number) * seconds_between_campers }

fn pose_of(number: Int) -> Pose { game.paths[number].pose_at(@seconds - start_time(number)) }

pub fn begin() {
  if game.is_night { return }
  @seconds = 0.0
  game.fall_asleep()
}

pub fn skip_to_end() {
  for number, path in game.paths {
    @seconds = max(@seconds, start_time(number) + path.seconds() + 1.0)
  }
}

task keep_time {
  run while game.is_night and not @is_over

  var last_frame = await Window.next_frame()
  loop {
    now = await Window.next_frame()

    // A hidden tab gets no frames, so a long gap counts as a short one.
    @seconds += min(now - last_frame, 100.0) / 1000.0
    last_frame = now
  }
}
