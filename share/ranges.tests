fn at(depth: Depth, age: Int) -> Dated { Dated { depth, age } }

fn ends(results: [Dated], age: Int) -> (Depth, Depth)? {
  range = try range_below(results, age)
  (range.top.depth, range.base.depth)
}

test "a range runs from the last younger result to the first older one" {
  results = [at(400, 1), at(100, 0), at(500, 1), at(250, 0)]
  expect ends(results, 0) == (250, 400) and ends(results, 1) is none
}

test "there's no range without a result on each side" {
  expect ends([], 0) is none and ends([at(100, 1), at(200, 1)], each(0, 1)) is none
}

test "boundaries share a range while the age between them hasn't been seen" {
  expect ends([at(100, 0), at(300, 2)], each(0, 1)) == (100, 300)
}

test "a younger result below an older one narrows nothing, even inside another range" {
  results = [at(100, 0), at(200, 1), at(250, 0), at(400, 2), at(450, 1)]
  expect ends(results, 0) == (100, 200) and ends(results, 1) == (200, 400)
  expect results.map(dated => older_above(results, dated)?.depth) == [none, none, 200, none, 400]
}

test "a result stays a conflict when the one just above it is a conflict too" {
  results = [at(100, 2), at(200, 0), at(300, 1)]
  expect older_above(results, at(300, 1)) == at(100, 2) and ends(results, each(0, 1)) is none
}

test "the best sample is nearest the middle by depth, and not by count" {
  expect best_sample([101, 102, 103, 104, 170], 100, 200) == 170
  expect best_sample([160, 140], 100, 200) == 140
  expect best_sample([90, 100, 200, 210], 100, 200) is none
}

test "halving takes few examinations, unless the samples are bunched at one end" {
  expect examinations_needed([], 0, 80) == 0
  expect examinations_needed([10, 20, 30, 40, 50, 60, 70], 0, 80) == 3
  expect examinations_needed([1, 2, 4, 8], 0, 80) == 4
}

type SmallAge = Int where 0 <= it <= 4

test "the ranges match those from reading down the well" (ages: List<SmallAge>) {
  results = List.filled_by(ages.size, i => at(Depth.units(i), ages[i]))
  var last: Dated? = none, expected = Map<Int, Range>()
  for dated in results {
    is_usable = dated.age >= (last?.age else 0)
    expect (older_above(results, dated) is none) == is_usable
    if not is_usable { continue }
    if last is some(top) {
      for age in top.age..dated.age { expected[age] = Range { top, base: dated } }
    }

    last = dated
  }

  for age in 0..=4 {
    expect range_below(results.reversed(), age) == expected.get(age)
  }
}
