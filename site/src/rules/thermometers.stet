// The trainee's clip-on thermometers. There are too few for every pipe, so he has to choose.

pub const kit_size = 4

// The two pipes of a radiator.
pub table Side | label: Str {
  inlet        | "flow"
  outlet       | "return"
}

pub data Spot { room: Size, side: Side }

// `since` is the step of pretend time at which it was clipped on.
pub data Clip { spot: Spot, since: Size }

pub type Kit { pub readonly clips: List<Clip> }
  claim @clips.size <= kit_size
  claim every later in 0..@clips.size {
    every earlier in 0..later { @clips[earlier].spot != @clips[later].spot }
  }

pub fn Kit.new() -> Kit { Kit { clips: [] } }

pub fn Kit.is_on(self, spot: Spot) -> Bool { @clips.any(clip => clip.spot == spot) }

// Clips a thermometer on, or takes it off. If none is spare, the one that's been on longest moves.
pub fn Kit.toggle(edit self, spot: Spot, step: Size) {
  claim @is_on(spot) == not old @is_on(spot)

  if @clips.find_where(clip => clip.spot == spot) is some(position) {
    _ = @clips.remove(position)
    return
  }

  if @clips.size == kit_size { _ = @clips.remove(0) }
  @clips.push(Clip { spot, since: step })
}
