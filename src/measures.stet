// What a run's frames say about the train: growth, tail swing and nearness to tipping.
import ./dynamics { Contact, Frame }
import ./rig { Rig }
import ./runs

// The share of an axle's load that has moved across: 0 when it's level, and 1 when a side lifts.
pub fn load_transfer(contact: Contact) -> F64 {
  claim not (result < 0.0)

  if runs.is_lifted(contact) { return 1.0 }
  (contact.right_n - contact.left_n).abs() / (contact.right_n + contact.left_n)
}

// The share of the road's grip that an axle uses, which is 0.9 when it slides.
fn grip_used(contact: Contact, grip: F64) -> F64 {
  contact.side_force_n.abs() / (grip * (contact.left_n + contact.right_n))
}

// This divides, because 0.55 * 100.0 rounds to a little over 55.
pub fn is_within(share: F64, percent: Int) -> Bool { share <= F64(percent) / 100.0 }

// The load transfer of the body's worst axle.
pub fn body_transfer(frame: Frame, body: Int) -> F64 {
  peak(frame.contacts, contact => if contact.body == body { load_transfer(contact) } else { 0.0 })
}

// The largest size that the value reaches, to either side.
fn peak<T: Any>(items: [T], value: fn(T) -> F64) -> F64 {
  claim result.is_nan() or every item in items { value(item).abs() <= result }
  claim result.is_nan() or result == 0.0 or any item in items { value(item).abs() == result }

  var largest = 0.0
  for item in items { largest = max(largest, value(item).abs()) }
  largest
}

pub data BodyPeaks { acceleration: F64, lean: F64, transfer: F64 }

pub fn body_peaks(frames: [Frame], body: Int) -> BodyPeaks {
  BodyPeaks {
    acceleration: peak(frames, frame => frame.bodies[body].acceleration),
    lean: peak(frames, frame => frame.bodies[body].lean),
    transfer: peak(frames, frame => body_transfer(frame, body)),
  }
}

// Returns for each frame how far the tail is to the left of where the steer axle was, when that
// passed the same spot `delay_s` earlier.
pub fn tail_offsets(frames: [Frame], delay_s: F64) -> List<F64> {
  require delay_s > 0.0

  frames.map(frame => frame.tail_m - cab_at(frames, frame.time_s - delay_s))
}

fn cab_at(frames: [Frame], time_s: F64) -> F64 {
  if time_s <= 0.0 { return 0.0 }

  next = frames.partition_point(frame => frame.time_s < time_s)
  before = frames[next - 1]
  after = frames[next]
  progress = (time_s - before.time_s) / (after.time_s - before.time_s)
  before.cab_m + (after.cab_m - before.cab_m) * progress
}

// This rules out a NaN, which would sort last and so could put a slower order ahead of a faster
// one.
pub type Amount = F64 where 0.0 <= it < F64.infinity()

pub data Measures {
  growth: Amount,         // the last trailer's peak sideways acceleration, over the steer axle's
  swing_m: Amount,        // the farthest that the tail strays from the steer axle's path
  out_of_lane_m: Amount,  // how far its corner leaves a lane that's centered on that path
  last_transfer: Amount,
  worst_transfer: Amount,  // of any axle in the train
  grip_used: Amount,       // the most, by any axle in the train
}

// Whether every axle's load transfer stays within the limit, or just every axle of one body.
pub spec fn stays_within(frames: [Frame], limit: F64, body: Int?) -> Bool {
  every frame in frames {
    every contact in frame.contacts {
      if body is none or body == contact.body { load_transfer(contact) <= limit }
    }
  }
}

spec fn reaches(frames: [Frame], transfer: F64, body: Int?) -> Bool {
  transfer == 0.0 or any frame in frames {
    any contact in frame.contacts {
      (body is none or body == contact.body) and load_transfer(contact) == transfer
    }
  }
}

// This spells out README.md's words, so that a slip in `grip_used` is refused.
pub spec fn grips_within(frames: [Frame], grip: F64, limit: F64) -> Bool {
  every frame in frames {
    every contact in frame.contacts {
      contact.side_force_n.abs() / (grip * (contact.left_n + contact.right_n)) <= limit
    }
  }
}

spec fn reaches_grip(frames: [Frame], grip: F64, share: F64) -> Bool {
  share == 0.0 or any frame in frames {
    any contact in frame.contacts { grip_used(contact, grip).abs() == share }
  }
}

// Only for a run that passed, since a failed one may stop before the cab has moved.
pub fn measure(
  run: runs.Run,
  rig: Rig,
  grip: F64,
  speed_kmh: runs.Speed,
  lane_width_m: F64,
) -> Measures {
  require run.failure is none
  claim stays_within(run.frames, result.worst_transfer, none)
  claim reaches(run.frames, result.worst_transfer, none)
  claim stays_within(run.frames, result.last_transfer, rig.bodies.size - 1)
  claim reaches(run.frames, result.last_transfer, rig.bodies.size - 1)
  claim grips_within(run.frames, grip, result.grip_used)
  claim reaches_grip(run.frames, grip, result.grip_used)

  last = body_peaks(run.frames, rig.bodies.size - 1)
  swing_m = peak(tail_offsets(run.frames, runs.passing_s(rig, speed_kmh)), offset => offset)
  Measures {
    growth: last.acceleration / peak(run.frames, frame => frame.cab_acceleration),
    swing_m,
    out_of_lane_m: max(swing_m - (lane_width_m - rig.tail_width_m) / 2.0, 0.0),
    last_transfer: last.transfer,
    worst_transfer: peak(run.frames, frame => peak(frame.contacts, load_transfer)),
    grip_used: peak(run.frames, frame => peak(frame.contacts, contact => grip_used(contact, grip))),
  }
}
