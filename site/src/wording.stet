// How figures are written on the page.
import ./rules/room

// This rounds as the rules do, so a room is judged warm just when it's shown at its target.
pub fn degrees(value: F64) -> Text { "{(F64(room.tenths(value)) / 10.0).to_fixed(1)}°" }

expect [19.96, 19.94, -0.01].map(degrees) == ["20.0°", "19.9°", "0.0°"]
