// Gathers colors into batches. The finest grid has over four billion colors, so the samples are
// never held all at once.
import ./inks { Color }

pub const full_size = 4096  // This many colors go to the old limiter in one call.

// The colors that have been added, and not yet handed over.
pub type Batch { pub readonly waiting: List<Color> }

pub fn Batch.new() -> Batch { Batch { waiting: [] } }

// A claim can't name a closure's calls, so every call of `visit` has to go through here.
pub fn hand_over<E>(colors: [Color], visit: fn([Color]) fails E) -> [Color] {
  visit(colors)
  colors
}

// All the colors that have been handed over, in order.
pub spec fn handed_over() -> [Color] { hand_over.calls.flat_map(call => call.result else []) }

pub fn Batch.add<E>(edit self, color: Color, visit: fn([Color]) fails E) {
  claim if succeeds { handed_over() + @waiting == old @waiting + [color] }

  @waiting.push(color)
  if @waiting.size == full_size {
    _ = hand_over(@waiting, visit)
    @waiting.clear()
  }
}

pub fn Batch.finish<E>(take self, visit: fn([Color]) fails E) {
  claim if succeeds { handed_over() == old @waiting }

  _ = hand_over(@waiting, visit)
}
