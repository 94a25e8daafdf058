// Plays moves out on the screen. It's only for show: the game has already made them, so a motion
// can be cut short at any time.
import math { pi }
import ./folding { Stance, Step }
import ./layers
import ./screen { Frame }
import ./swing { Swing }

const milliseconds_per_move = 520.0
const longest_playback = 5000.0

pub data Pose { angle: F64, frame: Frame }

// These are kept apart so that the swing's resting paper isn't drawn again at each frame.
pub var moving: Swing? = none
pub var pose = Pose { angle: 0.0, frame: Frame {} }

// A flap that was being held starts from the angle where it was let go.
pub fn forward(step: Step, stance: Stance, from_angle: F64 = 0.0) {
  play([step], stance, from_angle, pi)
}

pub fn backward(steps: [Step], stance: Stance) { play(steps.reversed(), stance, pi, 0.0) }

pub fn stop() {
  play.stop()
  @moving = none
}

action play(steps: List<Step>, stance: Stance, from_angle: F64, to_angle: F64) {
  restart if running

  if not Window.matches_media("(prefers-reduced-motion: reduce)") {
    duration = min(milliseconds_per_move, longest_playback / F64(steps.size))
    for step in steps {
      (before, after) = frames_of(step, stance)
      (from, to) = if from_angle < to_angle { (before, after) } else { (after, before) }
      @moving = Swing.of_step(step, stance)
      await glide(
        Pose { angle: from_angle, frame: from },
        Pose { angle: to_angle, frame: to },
        duration,
      )
    }
  }

  @moving = none
}

// Turning over happens about the middle of the frame, so the frame has no need to move.
fn frames_of(step: Step, stance: Stance) -> (Frame, Frame) {
  before = layers.table_frame(step.before, stance)
  if step.move == :turn_over { return (before, before) }
  (before, layers.table_frame(step.after(stance), stance))
}

fn glide(from: Pose, to: Pose, milliseconds: F64) {
  @pose = from
  start = await Window.next_frame()
  var done = 0.0
  while done < 1.0 {
    now = await Window.next_frame()
    done = min((now - start) / milliseconds, 1.0)
    eased = done * done * (3.0 - 2.0 * done)
    @pose = Pose {
      angle: from.angle + (to.angle - from.angle) * eased,
      frame: from.frame + (to.frame - from.frame) * eased,
    }
  }
}
