// How an age is shown. Its color comes from its place in the well's list, since the standard colors
// of neighboring ages are too alike to show a boundary.
import ../../share/ranges { Range }

// Gives the n for a class `age-n`, which style.css defines.
pub fn shade(position: Int) -> Int { position % 8 }

pub view AgeChip(name: Str, position: Int) {
  <span class="age-chip age-{shade(position)}">{name}</span>
}

// A boundary's two ages, as in "Pliocene over Miocene".
pub view ChangeOfAge(ages: [Text], range: Range) {
  <AgeChip name={ages[range.top.age]} position={range.top.age}/>
  <span class="muted">" over "</span>
  <AgeChip name={ages[range.base.age]} position={range.base.age}/>
}
