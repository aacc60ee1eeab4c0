// What every part of the picture is drawn from: the plan's frames, at one scale and in one loop.
import markup
import ./banding { Band }
import ./motion { Frame }
import ./plan { Plan, Step }
import ./svg
import ./view { View }

// The room for the pot, in pixels above the wheel head and to each side of its axis.
pub const room_above = 405.0
pub const room_beside = 225.0

// How long the fired pot stays before the loop starts again.
const closing_ms = 3000

pub data Animation {
  plan: read Plan,
  frames: List<Frame>,
  bands: List<Band>,
  zoom: F64,  // The pixels in a micrometer.
  loop_ms: Int,
}

fn zoom_to_fit(frames: [Frame]) -> F64 {
  zooms = frames.map(frame => {
    min(room_above / frame.pot.height(), room_beside / F64(frame.pot.widest_radius()))
  })

  zooms.min() else panic("a plan has frames")
}

pub fn Animation.of(plan: Plan) -> Animation {
  frames = motion.frames(plan)
  (zoom, loop_ms) = (zoom_to_fit(frames), frames[frames.size - 1].ms + closing_ms)
  Animation { plan, frames, bands: banding.bands(plan), zoom, loop_ms }
}

pub fn Animation.step(self, frame: Frame) -> Step { @plan.stages[frame.stage].step }

// Returns a frame as it's seen, at a share of its size.
pub fn Animation.view(self, frame: Frame, scale: F64 = 1.0) -> View {
  View.of(frame.pot, @zoom * scale * frame.scale, motion.is_upside_down(@step(frame)))
}

pub fn Animation.last_frame_of(self, stage: Int) -> read Frame {
  @frames[@frames.partition_point(frame => frame.stage <= stage) - 1]
}

pub fn Animation.start_of(self, stage: Int) -> Int { motion.start_of(@frames, stage) }

// A stage lasts until the next one starts, and the firing until the loop ends.
pub fn Animation.end_of(self, stage: Int) -> Int {
  if stage + 1 < @plan.stages.size { @start_of(stage + 1) } else { @loop_ms }
}

// Returns the moment at which the pot is turned over on its way to a frame, or none if it isn't.
pub fn Animation.turn_before(self, index: Int) -> Int? {
  (from, to) = (@frames[max(index - 1, 0)], @frames[index])
  if motion.is_turned_over(@plan, from.stage, to.stage) { (from.ms + to.ms) / 2 } else { none }
}

// Shows something from one time in the loop until another.
pub fn Animation.during(self, from_ms: Int, until_ms: Int, content: Html) -> Html {
  svg.during(from_ms, until_ms, @loop_ms, content)
}
