// Surveys a well with four ages and a sample every metre from 0. A digit is a result's age, `.` is
// in store, `o` is on order, and `x` has no age.
fn survey_of(picture: Str) -> Survey {
  var all_samples = List.filled_by(picture.size, i => {
    depth = Depth(Depth.units(i * 100))
    match picture[i] {
      '.' => Sample { depth }
      'o' => Sample { depth, status: :ordered }
      'x' => Sample { depth, status: :no_age }
      else => Sample { depth, status: :dated, age: Int(picture[i] - '0') }
    }
  })

  describing.flag_conflicts(edit all_samples)
  Survey(all_samples, 4)
}

fn ranges_in(picture: Str) -> List<(Depth, Depth)> {
  survey_of(picture).boundaries.map(it => (it.range.top.depth, it.range.base.depth))
}

fn next_in(picture: Str) -> Depth? { survey_of(picture).next?.depth }
fn ends_in(picture: Str) -> List<Depth> { survey_of(picture).ends.map(it => it.depth) }

test "each change of age is listed once, from the top down" {
  expect ranges_in("0.0..1.1..3.3") == [(2, 5), (7, 10)]
  expect ranges_in(each("", "....", "1..1", "2..1")).is_empty()
}

test "neither a conflict nor a sample with no age narrows a range, or is suggested" {
  expect ranges_in("1..0x..2") == [(0, 7)] and next_in("1..0x..2") == 2
}

test "a well starts with its top and bottom samples" {
  expect ends_in(".....") == [0, 4] and next_in(".....") == 0
  expect next_in("o....") == 4 and next_in("o...o") is none
  expect ends_in(".") == [0] and ends_in("").is_empty()
}

test "an end is suggested only while it could show another age" {
  expect ends_in("..1.2..") == [0, 6] and ends_in("..0.3..").is_empty()
  expect ends_in("x.1..0") == [1, 4] and ends_in("..0.1..") == [6]
}

test "the next sample is the one that's sure to take the most off a range" {
  expect next_in("0...1.....2") == 7

  // The lower range is wider, but its only sample is near one end.
  expect next_in("0...1.xxxx2") == 2
  expect next_in("0...1...2") == 2
  expect next_in(".1...2.") == 3
}

test "a range that's waiting for the lab keeps its suggestion, but another comes first" {
  survey = survey_of("0...1..o..3")
  expect survey.boundaries[1].at_lab == [7] and survey.boundaries[1].suggestion?.depth == 6
  expect survey.next?.depth == 2 and next_in("01..o..3") is none
}

// Each hold's older result, and then its conflicts.
fn holds_in(picture: Str) -> List<List<Depth>> {
  survey = survey_of(picture)
  holds = survey.boundaries.map(it => it.hold) + [survey.bottom_hold]
  holds.filter_map(hold => hold.map(it => [it.older.depth] + it.conflicts))
}

test "a range is on hold while it has a stored sample and two conflicts" {
  expect holds_in("0..2.1.0..3") == [[3, 5, 7]] and next_in("0..2.1.0..3") == 1
  expect holds_in("2.1o1.3") == [[0, 2, 4]] and holds_in("2.1.1.1.3") == [[0, 2, 4, 6]]
  expect holds_in(each("2.1.x.3", "21o1x3", "2.1.1.2.3", "1.0.2.1.3")).is_empty()

  // The top of the well is still worth dating.
  expect next_in(".2.1.1.3") == 0
}

test "the bottom is on hold while it would be suggested, with two conflicts below the last result" {
  expect holds_in(".2.2..11") == [[3, 6, 7]] and ends_in(".2.2..11") == [0]
  expect holds_in("211..") == [[0, 1, 2]] and ends_in("211..").is_empty()
  expect holds_in("1.00.2.11") == [[0, 2, 3], [5, 7, 8]]
  expect holds_in(each("2..x1", "2.1.2.1", "3..11", "2.o11", "2x11")).is_empty()
}

type Thickness = Int where 0 <= it <= 30

test "following the suggestions finds every boundary, and then stops" (
  a: Thickness,
  b: Thickness,
  c: Thickness,
  d: Thickness,
) {
  rock = "0".repeat(a) + "1".repeat(b) + "2".repeat(c) + "3".repeat(d)
  var known = ".".repeat(rock.size).into_bytes()
  while next_in(known.utf8_lossy()) is some(depth) {
    at = depth.units / 100
    expect known[at] == '.'
    known[at] = rock[at]
  }

  expect ranges_in(known.utf8_lossy()) == ranges_in(rock)
  expect known.count(mark => mark != '.') <= 2 + 3 * 7
}

type Position = Int where 0 <= it < 120

// The lab reports one sample first, with any age at all. It's right about the rest, or finds none.
test "whatever one result says, following the suggestions pays for two conflicts at most" (
  a: Thickness,
  b: Thickness,
  c: Thickness,
  d: Thickness,
  barren: List<Position>,
  first: Position,
) {
  var reports = ("0".repeat(a) + "1".repeat(b) + "2".repeat(c) + "3".repeat(d)).into_bytes()
  if reports.is_empty() { return }
  for at in barren { reports[at % reports.size] = 'x' }

  var known = ".".repeat(reports.size).into_bytes(), conflicts = 0
  known[first % known.size] = each('0', '1', '2', '3')
  while next_in(known.utf8_lossy()) is some(depth) {
    at = depth.units / 100
    known[at] = reports[at]
    if known[..at].any(above => above.is_digit() and above > reports[at]) { conflicts += 1 }
  }

  expect conflicts <= 2
}
