// One run: a rig drives one move at one speed, until it settles or fails.
import ./dynamics { Contact, Frame, Model }
import ./moves { Move }
import ./rig { Rig }

pub type Speed = Int where 10 <= it <= 200, "must be 10 to 200 km/h"

fn meters_per_second(speed_kmh: Speed) -> F64 { F64(speed_kmh) / 3.6 }

// How long after the steer axle the tail passes a spot on the road.
pub fn passing_s(rig: Rig, speed_kmh: Speed) -> F64 {
  rig.length_m() / meters_per_second(speed_kmh)
}

// An axle that uses this share of its grip has next to nothing left.
const sliding_share = 0.9

// Beyond this angle at a coupling, the equations' small angles no longer describe the train.
const jackknife_deg = 30.0

// A run is over once the motion has stayed below this share of its peak for `calm_s`. It's this
// small because a train that's slowly veering off moves far less than one that's swaying.
const still_share = 1e-6
const calm_s = 2.0

// If its time runs out first, it passes with a motion that's below this share, and that has shrunk
// from one `trend_s` to the next.
const calm_share = 0.001
const trend_s = 30.0

pub table Cause | verb: Str {
  lift          | "lifts a wheel"
  slide         | "slides"
  jackknife     | "jackknifes"
  sway          | "won't stop swaying"
}

pub data Failure { cause: Cause, body: Int, time_s: F64 }

spec fn has_unloaded_side(frame: Frame) -> Bool {
  any contact in frame.contacts { contact.left_n <= 0.0 or contact.right_n <= 0.0 }
}

// These two spell out README.md's limits, so that a change to the constants above is refused.
spec fn has_sliding_axle(frame: Frame, grip: F64) -> Bool {
  any contact in frame.contacts {
    contact.side_force_n.abs() >= 0.9 * grip * (contact.left_n + contact.right_n)
  }
}

spec fn has_folded_coupling(frame: Frame) -> Bool {
  any body in 1..frame.bodies.size {
    (frame.bodies[body].heading - frame.bodies[body - 1].heading).abs().to_degrees() >= 30.0
  }
}

spec fn is_in_trouble(frame: Frame, grip: F64) -> Bool {
  has_unloaded_side(frame) or has_sliding_axle(frame, grip) or has_folded_coupling(frame)
}

pub fn is_lifted(contact: Contact) -> Bool { contact.left_n <= 0.0 or contact.right_n <= 0.0 }

fn is_sliding(contact: Contact, grip: F64) -> Bool {
  contact.side_force_n.abs() >= sliding_share * grip * (contact.left_n + contact.right_n)
}

fn jackknifed_body(frame: Frame) -> Int? {
  for body in 1..frame.bodies.size {
    kink = frame.bodies[body].heading - frame.bodies[body - 1].heading
    if kink.abs().to_degrees() >= jackknife_deg { return body }
  }

  none
}

fn judge(frame: Frame, grip: F64) -> Failure? {
  claim has_unloaded_side(frame) == (result is some(failure) and failure.cause == :lift)
  claim is_in_trouble(frame, grip) == (result is not none)
  claim if result is some(failure) { failure.cause != :sway }

  time_s = frame.time_s
  if frame.contacts.first_where(contact => is_lifted(contact)) is some(contact) {
    return Failure { cause: :lift, body: contact.body, time_s }
  }

  if frame.contacts.first_where(contact => is_sliding(contact, grip)) is some(contact) {
    return Failure { cause: :slide, body: contact.body, time_s }
  }

  Failure { cause: :jackknife, body: try jackknifed_body(frame), time_s }
}

pub type Run { pub readonly frames: List<Frame>, pub readonly failure: Failure? }
  claim @frames.size > 0

  // Nothing happens after one side of an axle loses its load.
  claim every index in 0..@frames.size - 1 { not has_unloaded_side(@frames[index]) }

  // The run fails for a lifted wheel if that's how it ends, and only then.
  claim has_unloaded_side(@frames[@frames.size - 1])
    == (@failure is some(failure) and failure.cause == :lift)

pub proof fn a_passed_run_keeps_every_wheel_down(run: Run, frame: Frame, contact: Contact) {
  require run.failure is none, run.frames.has(frame), frame.contacts.has(contact)
  claim not (contact.left_n <= 0.0) and not (contact.right_n <= 0.0)
}

// Watches for the motion to die away, which can't be before the tail has passed the move's end.
type Settling { calm_since_s: F64, peak_unrest: F64 = 0.0 }

fn Settling.has_settled(edit self, frame: Frame) -> Bool {
  if not frame.unrest.is_finite() { panic("the steps are short enough to be stable") }

  @peak_unrest = max(@peak_unrest, frame.unrest)
  if frame.unrest > still_share * @peak_unrest { @calm_since_s = max(@calm_since_s, frame.time_s) }
  frame.time_s >= @calm_since_s + calm_s
}

fn is_dying_away(frames: [Frame]) -> Bool {
  peak_unrest(frames, calm_s, 0.0) <= calm_share * peak_unrest(frames, F64.infinity(), 0.0)
    and peak_unrest(frames, trend_s, 0.0) < peak_unrest(frames, 2.0 * trend_s, trend_s)
}

// The most unrest between two times, which are counted back from the last frame.
fn peak_unrest(frames: [Frame], from_ago_s: F64, to_ago_s: F64) -> F64 {
  now_s = frames[frames.size - 1].time_s
  var peak = 0.0
  for frame in frames {
    if to_ago_s <= now_s - frame.time_s <= from_ago_s { peak = max(peak, frame.unrest) }
  }

  peak
}

pub fn drive(rig: Rig, grip: F64, move: Move, speed_kmh: Speed) -> Run {
  // No axle goes unwatched.
  claim every frame in result.frames { frame.contacts.size == rig.axle_count() }

  // The run fails at the first sign of trouble. With none, only endless swaying fails it.
  claim every index in 0..result.frames.size - 1 { not is_in_trouble(result.frames[index], grip) }
  claim is_in_trouble(result.frames[result.frames.size - 1], grip)
    == (result.failure is some(failure) and failure.cause != :sway)

  model = Model(rig, grip, meters_per_second(speed_kmh))
  step_s = model.longest_step_s()
  times = move.frame_times(model.speed_mps)
  move_end_s = times[times.size - 1]
  delay_s = passing_s(rig, speed_kmh)

  // A slow train needs several of its own lengths just to straighten out.
  give_up_s = move_end_s + 10.0 * delay_s + 120.0

  var state = model.running_straight(), frames = List<Frame>()
  var settling = Settling { calm_since_s: move_end_s + delay_s }
  loop {
    frame = model.observe(state, move)
    time_s = frame.time_s
    failure = judge(frame, grip)
    has_settled = settling.has_settled(frame)
    frames.push(frame)
    if failure is not none or has_settled { return Run { frames, failure } }
    if time_s > give_up_s {
      if is_dying_away(frames) { return Run { frames, failure: none } }
      return Run { frames, failure: Failure { cause: :sway, body: rig.bodies.size - 1, time_s } }
    }

    next_s = times.get(frames.size - 1) else (time_s + moves.frame_s)
    model.advance(edit state, move, next_s, step_s)
  }
}
