// When each age of each standard list ended, in millions of years ago.
const ends: List<List<F64>> = [
  [0.0, 0.0117, 2.58, 5.33, 23.0, 33.9, 56.0],
  [2.58, 3.6, 5.33, 7.25, 11.6, 13.8, 16.0, 20.4],
  [23.0, 27.8, 33.9, 37.7, 41.2, 47.8, 56.0, 59.2, 61.6],
  [66.0, 72.1, 83.6, 86.3, 89.8, 93.9],
  [100.5, 113.0, 121.4, 125.8, 132.6, 139.8],
  [145.0, 149.2, 154.8, 161.5, 165.3, 168.2, 170.9],
]

// Returns none for a team's own zone.
fn end_of(name: Str) -> F64? {
  for i, standard in standard_lists {
    if standard.ages.find_where(age => age.equals_no_case_ascii(name)) is some(at) {
      return ends[i][at]
    }
  }

  none
}

type Choice = Int where 0 <= it <= 5
type Step = add_standard(Choice) | remove(u8) | respell(u8) | add_zone(u8)

test "standard lists go in youngest first, and leave the rest as it was" (steps: List<Step>) {
  var listed = List<Text>()
  for i, step in steps {
    match step {
      :add_zone(at) => listed.insert(Int(at) % (listed.size + 1), "Zone {i}")
      :remove(at) => if not listed.is_empty() { _ = listed.remove(Int(at) % listed.size) }
      :respell(at) => if edit listed.get(at) is some(name) { name = name.upper_ascii() }
      :add_standard(choice) => {
        standard = standard_lists[choice]
        longer = standard.added_to(listed)
        expect longer.filter(name => listed.has(name)) == listed
        expect longer.all(name => listed.has(name) or standard.ages.has(name))
        expect standard.ages.all(age => longer.count(name => name.equals_no_case_ascii(age)) == 1)

        dates = longer.filter_map(name => end_of(name))
        for at in 1..dates.size { expect dates[at - 1] <= dates[at] }
        listed = longer
      }
    }
  }
}
