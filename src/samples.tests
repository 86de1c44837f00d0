// Vehicles that several modules' tests share.
import ./study { Study }

pub const triple_json: Str = embed "../examples/triple.json"

pub fn triple() -> Study {
  study.parse(triple_json) catch e { panic("{e.message}") }
}
