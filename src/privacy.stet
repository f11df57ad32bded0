// Proves that one team's wells make no difference to what another is told. Nothing calls this code.
import calls { CallError, Edit, Seen }
import server/backend { Now, User }
import server/private_rows { Private }
import ../share/depths { Depth }
import ../share/shown_samples { Chosen, Verdict }
import ./access { may_see, may_see_well }
import ./describing
import ./lab { Finding, Viewed }
import ./orders
import ./samples
import ./second_looks
import ./state { Examination, Note, SampleKey, State, Well }
import ./survey { Aim }
import ./teams
import ./wells { Details, Outline }

// Every export that takes a well's id, with its other arguments. Add a case for each new one.
pub type WellCall =
  | one
  | update(Edit<Details>)
  | delete(name: Text, sample_count: Int)
  | add_samples(List<Depth>)
  | remove_samples(List<Chosen>)
  | change_depth(chosen: Chosen, to: Depth)
  | place(Chosen)
  | follow(chosen: Chosen, aim: Aim)
  | cancel(Chosen)
  | ask(all_chosen: List<Chosen>, note: Note)
  | withdraw(Chosen)
  | start(Chosen)
  | put_back(Chosen)
  | report(seen: Seen<Viewed>, finding: Finding)
  | judge(seen: Seen<Viewed>, verdict: Verdict, note: Note)

fn make_call(edit db: State, user: User, now: Now, id: Text, call: WellCall) {
  match call {
    :one => _ = wells.one(user, db, id)
    :update(change) => _ = wells.update(user, edit db, id, change)
    :delete(name, sample_count) =>
      wells.delete(user, edit db, Seen.of(Outline { id, name, sample_count }))
    :add_samples(depths) => _ = samples.add(user, edit db, id, depths)
    :remove_samples(all_chosen) => samples.remove(user, edit db, id, all_chosen)
    :change_depth(chosen, to) => _ = samples.change_depth(user, edit db, now, id, chosen, to)
    :place(chosen) => orders.place(user, edit db, now, id, chosen)
    :follow(chosen, aim) => orders.follow(user, edit db, now, id, chosen, aim)
    :cancel(chosen) => orders.cancel(user, edit db, id, chosen)
    :ask(all_chosen, note) => _ = second_looks.ask(user, edit db, now, id, all_chosen, note)
    :withdraw(chosen) => second_looks.withdraw(user, edit db, id, chosen)
    :start(chosen) => lab.start(user, edit db, now, id, chosen)
    :put_back(chosen) => lab.put_back(user, edit db, id, chosen)
    :report(seen, finding) => lab.report(user, edit db, now, id, seen, finding)
    :judge(seen, verdict, note) => lab.judge(user, edit db, now, id, seen, verdict, note)
  }
}

// Whatever someone asks of another team's well, they get the refusal that they would if there were
// no such well.
pub fn a_hidden_well_seems_missing(
  edit db: State,
  user: User,
  now: Now,
  id: Text,
  call: WellCall,
) -> Bool fails nothing {
  proved require not may_see_well(db, user, id)
  claim result

  make_call(edit db, user, now, id, call) catch refusal {
    return refusal is CallError(told)
      and told == calls.not_found("There's no such well. It may have been deleted.")
  }

  false
}

// Adding, changing or deleting another team's well makes no difference to a well that's asked for.
pub fn a_hidden_well_changes_no_reply(
  edit db: State,
  user: User,
  asked_id: Text,
  id: Text,
  other: Private<Well>?,
) -> ProofOnly<Bool> fails nothing {
  proved require not may_see_well(db, user, id)
  proved require if other is some(well) { not may_see(db, user, well.owner) }
  claim result

  before = outcome(() => wells.one(user, db, asked_id))
  if other is some(well) { db.wells.put(id, well) } else { db.wells.remove(id) }
  after = outcome(() => wells.one(user, db, asked_id))
  proof_only(identical(before, after))
}

// Nor does placing, examining or canceling one of its orders.
pub fn a_hidden_order_changes_no_reply(
  edit db: State,
  user: User,
  asked_id: Text,
  key: SampleKey,
  other: Private<Examination>?,
) -> ProofOnly<Bool> fails nothing {
  proved require not may_see_well(db, user, key.0)
  proved require if db.examinations.row(key) is some(order) { not may_see(db, user, order.owner) }
  proved require if other is some(order) { not may_see(db, user, order.owner) }
  claim result

  before = outcome(() => wells.one(user, db, asked_id))
  if other is some(order) { db.examinations.put(key, order) } else { db.examinations.remove(key) }
  after = outcome(() => wells.one(user, db, asked_id))

  // Each part of the reply that reads the orders comes out the same.
  prove if may_see_well(db, user, asked_id) {
    db.examinations.count_under(asked_id) == (old db).examinations.count_under(asked_id)
  }

  prove if db.wells.row(asked_id) is some(well) and may_see(db, user, well.owner) {
    db.examinations.count_by(it => it.team, well.owner)
      == (old db).examinations.count_by(it => it.team, well.owner)
  }

  prove if access.well(db, user, asked_id) returns well {
    identical(access.well(old db, user, asked_id), well)
  }

  prove if access.well(db, user, asked_id) returns well {
    identical(teams.Funds(old db, well.team_id), teams.Funds(db, well.team_id))
  }

  prove if access.well(db, user, asked_id) returns well {
    identical(describing.in_well(old db, user, well), describing.in_well(db, user, well))
  }

  proof_only(identical(before, after))
}

type Outcome<T, E> = replied(T) | refused(E)

fn outcome<T, E>(ask: fn() -> T fails E) -> Outcome<T, E> {
  :replied(ask() catch failure { return :refused(failure) })
}
