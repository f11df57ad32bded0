// A sample as the page is told of it, and what both the page and the server work out from that.
// src/describing.stet builds these.
import ./depths { Depth }
import ./naming { Name }
import ./ranges { Dated }

// What a specialist makes of a result on looking again. The last two set it aside. Unlike the other
// types here, this is saved too.
pub type Verdict = confirmed | caved | reworked

pub table Status | title: Str {
  stored         | "In store"
  ordered        | "Ordered"
  started        | "Being examined"
  dated          | "Dated"
  no_age         | "No age"
  caved          | "Caved"
  reworked       | "Reworked"
  conflict       | "Conflict"
}

pub data Signature { name: Text, at: Moment }

pub data ShownRequest {
  note: Text,
  asked: Signature,
  started: Signature?,
  first_examined_as: Depth? = none,  // if it's open, and the sample has been moved since
}

pub data ShownReport {
  age: Name?,
  note: Text,
  signed: Signature,
  verdict: Verdict?,
  request: ShownRequest?,
}

pub data ShownChange { from: Depth, to: Depth, signed: Signature }

pub data Sample {
  key depth: Depth,
  turnover: Int = 0,  // for a `Chosen`
  status: Status = :stored,
  age: Int? = none,            // a position in the well's list
  older_above: Dated? = none,  // what it conflicts with
  is_confirmed: Bool = false,
  can_be_asked_about: Bool = false,
  ordered: Signature? = none,
  started: Signature? = none,
  reports: List<ShownReport> = [],
  depth_changes: List<ShownChange> = [],
  // The open one. It's boxed to keep a Sample small, since the first screen makes millions.
  request: Box<ShownRequest>? = none,
}

// The sample that someone chose. Another may have its depth by the time that their press arrives,
// so this also has that depth's turnover, as their page showed it.
pub data Chosen { depth: Depth, turnover: Int }

// What a press on this sample sends.
pub fn Sample.chosen(self) -> Chosen { Chosen { depth: @depth, turnover: @turnover } }

// The last answer's note, though a confirmation with none leaves the one before it.
pub fn Sample.note(self) -> Text {
  @reports.last_where(it => it.verdict != :confirmed or not it.note.is_blank())?.note else ""
}

pub fn results_of(samples: [Sample]) -> List<Dated> {
  claim every dated: Dated { result.has(dated) == has_result(samples, dated) }

  samples.filter_map(sample => Dated { depth: sample.depth, age: try sample.age })
}

pub spec fn has_result(samples: [Sample], dated: Dated) -> Bool {
  any sample in samples { sample.depth == dated.depth and sample.age == dated.age }
}
