expect number(0) == "0" and number(1200) == "1200"
expect number(1200.5) == "1200.5" and number(1200.05) == "1200.05"
expect Unit.feet.range_text(10, 20.25) == "10–20.25 ft"

test "a depth reads back as it's written" (depth: Depth) {
  expect read_list(number(depth)) == :depths([depth])
}

test "depths can be pasted as a column, a row or a sentence" {
  text = each("30\r\n10.5\r\n20\r\n", "30\t10.5\t20", " 30, 10.5, 20")
  expect read_list(text) == :depths([30, 10.5, 20])
}

test "nothing is guessed at" {
  expect read_list(each("", "1,200", "10 -5", "10 m", "50000.01", "1.005")) is :problem(_)
}

test "a sample's number, or the thousands of its depth, isn't taken for another sample" {
  expect read_list(each("1\t1200\n2\t1210\n", "1 200\n1 210\n")) is :problem(_)
}

type Row = List<Depth> where it.size <= 4

test "one row or one column is read exactly, and any wider table is refused" (rows: List<Row>) {
  (gap, line_end) = (each("\t", " ", ", "), each("\n", "\r\n"))
  entry = read_list(rows.map(row => row.map(depth => number(depth)).join(gap)).join(line_end))
  filled = rows.filter(row => not row.is_empty())
  if filled.size == 1 {
    expect entry == :depths(filled[0])
  } else if filled.size > 1 and filled.all(row => row.size == 1) {
    expect entry == :depths(filled.map(row => row[0]))
  } else {
    expect entry is :problem(_)
  }
}

test "a series stops at its last depth, or just above it" {
  expect series(10, 15, 2.5) == :depths([10, 12.5, 15])
  expect series(10, 14.99, 2.5) == :depths([10, 12.5])
  expect series(10, 10, 5) == :depths([10])
  expect series(20, 10, 5) is :problem(_) and series(10, 20, 0) is :problem(_)
  expect series(1, 5000, 1) is :depths(_) and series(0, 5000, 1) is :problem(_)
}
