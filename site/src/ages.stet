// How an age is shown. Its color comes from its place in the well's list, since the standard colors
// of neighboring ages are too alike to show a boundary.

// Gives the n for a class `age-n`, which style.css defines.
pub fn shade(position: Int) -> Int { position % 8 }

pub view AgeChip(name: Str, position: Int) {
  <span class="age-chip age-{shade(position)}">{name}</span>
}
