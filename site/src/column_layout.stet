// Where things go in the drawing of a well. A y is in pixels from the top of the column.
import ../../share/depths { Depth }
import ../../share/shown_samples { Sample }

pub data Scale { top: Depth, bottom: Depth, height: Int }

pub fn Scale.y(self, depth: Depth) -> F64 {
  if @top == @bottom { return 0.0 }
  F64((depth - @top).units * @height * 10 / (@bottom - @top).units) / 10.0
}

// Up to a dozen round depths for the axis.
pub fn Scale.ticks(self) -> List<Depth> {
  step = round_step((@bottom - @top).units.ceil_div(10))
  var ticks = List<Depth>()
  for count in @top.units.ceil_div(step)..=@bottom.units / step {
    ticks.push(Depth(Depth.units(count * step)))
  }

  ticks
}

// Returns 1, 2 or 5 times a power of ten.
fn round_step(at_least: Int) -> Int {
  var power = 1
  while 5 * power < at_least { power *= 10 }
  if at_least <= power { power } else if at_least <= 2 * power { 2 * power } else { 5 * power }
}

// The rock that's known to be of one age, from its first usable result to its last.
pub data Band { key age: Int, top: Depth, base: Depth }

pub fn bands(all_samples: [Sample]) -> List<Band> {
  var found = Map<Int, Band>()
  for sample in all_samples {
    age = sample.age else continue
    if sample.status is :conflict { continue }
    found.get_or_insert(age, Band { age, top: sample.depth, base: sample.depth }).base =
      sample.depth
  }

  found.values()
}

pub const line_height = 18

// Moves labels apart so that none overlap or fall off the bottom. `wanted` goes from the top down.
pub fn spread(wanted: [F64], height: Int) -> List<F64> {
  var placed = List<F64>()
  for i, y in wanted {
    highest = if placed.last() is some(previous) { previous + F64(line_height) } else { 0.0 }
    lowest = F64(height - (wanted.size - 1 - i) * line_height)
    placed.push(min(max(y, highest), lowest))
  }

  placed
}
