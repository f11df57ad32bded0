// Depths, and how people write them.

pub table Unit | symbol: Str {
  metres       | "m"
  feet         | "ft"
}

pub type Length = Decimal(2)

// The deepest hole ever drilled reached 40,230 feet.
pub type Depth = Length where 0 <= it <= 50_000, "Enter a depth from 0 to 50000."

pub const max_samples = 5_000

// Writes 1200 or 1200.5, which is also how a depth is typed.
pub fn number(length: Length) -> Text {
  text = length.text()
  Text(text.strip_suffix(".00") else text.strip_suffix("0") else text)
}

pub fn Unit.text(self, length: Length) -> Text { "{number(length)} {@symbol}" }

pub fn Unit.range_text(self, top: Length, base: Length) -> Text { "{number(top)}–{@text(base)}" }

// What someone has entered, or why it can't be used.
pub type Entry = depths(List<Depth>) | problem(Text)

// Reads depths that were typed, or pasted from a spreadsheet. A comma inside one is refused, since
// 1,200 could be one depth, another, or two. So is a table, whose other columns may not be depths.
pub fn read_list(text: Str) -> Entry {
  rows = text.lines().filter(line => not line.is_blank())
  if rows.size > 1 and rows.first_where(row => row.words().list().size > 1) is some(wide) {
    return :problem("“{wide.trim()}” isn't one depth. Paste one column, with a depth on each line.")
  }

  var depths = List<Depth>()
  for word in text.words() {
    depth = read_depth(word.strip_suffix(",") else word) else return :problem(
      "“{word}” isn't a depth. Write one from 0 to 50000, like 1200 or 1200.25."
    )
    depths.push(depth)
  }

  if depths.is_empty() { :problem("Enter at least one depth.") } else { :depths(depths) }
}

// The depths from `first` down to `last` at most, for samples that were taken at a regular spacing.
pub fn series(first: Depth, last: Depth, spacing: Depth) -> Entry {
  if last < first { return :problem("The last depth has to be below the first.") }
  if spacing.units == 0 { return :problem("The spacing has to be more than 0.") }
  count = (last - first).units / spacing.units + 1
  if count > max_samples {
    return :problem("A well can have at most {max_samples.with_commas()} samples.")
  }

  :depths(List.filled_by(count, i => Depth(first + spacing * i)))
}

pub fn read_depth(text: Str) -> Depth? { Depth.of(try Length.read(text)) }
