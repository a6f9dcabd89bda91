// How figures are written on the page.
import ./rules/room

// This rounds as the rules do, so a room is judged warm just when it's shown at its target.
pub fn degrees(value: F64) -> Text { "{(F64(room.tenths(value)) / 10.0).to_fixed(1)}°" }

expect [19.96, 19.94, -0.01].map(degrees) == ["20.0°", "19.9°", "0.0°"]

pub fn time(minutes: Int) -> Text { "{minutes / 60} h {(minutes % 60).zero_pad(2)} min" }

expect [5, 60, 1575].map(time) == ["0 h 05 min", "1 h 00 min", "26 h 15 min"]
