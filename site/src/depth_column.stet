// The well drawn to scale. Rock of a known age is solid, and a boundary's range is split by a
// diagonal, as on a geologist's log.
import extra/zoomable { Zoomable }
import ../../share/ranges { Range }
import ../../share/shown_samples { Sample }
import ../../src/wells { ShownWell }
import ./ages { shade }
import ./column_layout { Band, Scale, line_height }
import ../../share/depths

// The drawing's columns, from left to right.
const rock_left = 56
const rock_right = 128
const sample_x = 142
const label_x = 176

pub view DepthColumn(well: ShownWell) {
  (first, last) = (well.samples.first() else return, well.samples.last() else return)
  bands = column_layout.bands(well.samples)
  scale = Scale { top: first.depth, bottom: last.depth, height: max(540, bands.size * line_height) }

  // The drawing has room at the bottom for the zoom buttons.
  <figure class="card">
    <Zoomable label="The well, drawn to scale">
      <svg
        class="column"
        viewBox="0 -14 300 {scale.height + 68}"
        role="img"
        aria-label="Ages and samples by depth"
      >
        for tick in scale.ticks() key tick {
          <text class="tick" x={rock_left - 10} y={scale.y(tick)}>{depths.number(tick)}</text>
          <path class="rule" d="M{rock_left - 6} {scale.y(tick)}h6"/>
        }
        <rect
          class="undated"
          x={rock_left}
          y="0"
          width={rock_right - rock_left}
          height={scale.height}
        />
        for boundary in well.survey.boundaries key boundary.range.top.age {
          <RangeWedges range={boundary.range} scale={scale}/>
        }
        for band in bands { <KnownRock band={band} scale={scale}/> }
        <SampleMarks well={well} scale={scale}/>
        <Labels well={well} bands={bands} scale={scale}/>
      </svg>
    </Zoomable>
    <Legend unit={well.unit.name}/>
  </figure>
}

view KnownRock(band: Band, scale: Scale) {
  (top, base) = (scale.y(band.top), scale.y(band.base))

  <path class="band age-{shade(band.age)}" d="M{rock_left} {top}H{rock_right}V{base}H{rock_left}z"/>
}

view RangeWedges(range: Range, scale: Scale) {
  (top, base) = (scale.y(range.top.depth), scale.y(range.base.depth))

  <path
    class="wedge age-{shade(range.top.age)}"
    d="M{rock_left} {top}H{rock_right}L{rock_left} {base}z"
  />
  <path class="wedge age-{shade(range.base.age)}" d="M{rock_right} {top}V{base}H{rock_left}z"/>
  <path class="diagonal" d="M{rock_right} {top}L{rock_left} {base}"/>
}

view SampleMarks(well: ShownWell, scale: Scale) {
  // There may be thousands in store, so they share one path.
  stored = well.samples.filter(sample => sample.status is :stored)

  <path class="stored" d={stored.map(it => "M{sample_x - 4} {scale.y(it.depth)}h8").join("")}/>
  for sample in well.samples if sample.status is not :stored {
    <g
      class="mark is-{sample.status.name} age-{shade(sample.age else 0)}"
      transform="translate({sample_x} {scale.y(sample.depth)})"
    >
      <title>{describe(well, sample)}</title>
      match sample.status {
        :conflict => <path d="M0 -6L6 0L0 6L-6 0z"/>
        :ordered | :started => <path d="M-4 -4h8v8h-8z"/>
        else => <circle r="4.5"/>
      }
    </g>
  }
  if well.survey.next is some(next) {
    <circle class="suggested" cx={sample_x} cy={scale.y(next.depth)} r="6"/>
  }
}

fn describe(well: ShownWell, sample: Sample) -> Text {
  age = if sample.age is some(position) { ", {well.details.ages[position]}" } else { "" }
  "{well.unit.text(sample.depth)}: {sample.status.title}{age}"
}

data Label { text: Text, y: F64, is_next: Bool = false }

fn labels_for(well: ShownWell, bands: [Band], scale: Scale) -> List<Label> {
  var labels = bands.map(band => {
    Label {
      text: shortened(well.details.ages[band.age]),
      y: (scale.y(band.top) + scale.y(band.base)) / 2.0,
    }
  })

  if well.survey.next is some(next) {
    below = labels.count(label => label.y <= scale.y(next.depth))
    labels.insert(below, Label {
      text: "Next: {well.unit.text(next.depth)}",
      y: scale.y(next.depth),
      is_next: true,
    })
  }

  labels
}

fn shortened(name: Str) -> Text {
  if name.char_count() <= 17 { name } else { "{name.first_bytes(16)}…" }
}

view Labels(well: ShownWell, bands: [Band], scale: Scale) {
  labels = labels_for(well, bands, scale)
  placed = column_layout.spread(labels.map(label => label.y), scale.height)

  for i, label in labels key i {
    <path class="rule" d="M{sample_x + 10} {label.y}L{label_x - 5} {placed[i]}"/>
    <text class="label" class.is-next={label.is_next} x={label_x} y={placed[i]}>{label.text}</text>
  }
}

view Legend(unit: Str) {
  <figcaption>
    <span><i class="key is-stored"></i>"In store"</span>
    <span><i class="key is-ordered"></i>"At the lab"</span>
    <span><i class="key is-dated age-0"></i>"Dated"</span>
    <span><i class="key is-no_age"></i>"No age, or set aside"</span>
    <span><i class="key is-conflict"></i>"Conflict"</span>
    <span>"Depths in {unit}"</span>
  </figcaption>
}
