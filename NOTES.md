# Notes

These are the rules beyond those in SPEC.md and README.md. Read README.md first, for the words.

## Rules that must always hold

| Who | May see | May do |
|-|-|-|
| A visitor, or someone on no team | Nothing but their own account | Join, and sign in |
| A team member | Their team's wells, budget and teammates' names | Add wells and samples, change a sample's depth, order or cancel examinations, and ask for or withdraw second looks |
| A specialist | Every team's wells and budget, and all the accounts | Report, confirm, set aside and correct results, change a well's name and ages, and invite or disable team members' accounts |
| The lab's manager | The same | The same, and add teams, set budgets, give roles and put people on teams |

**Teams and budgets**

- A team's orders never exceed its budget, even when two teammates order at once, and nobody pays
  twice for a sample.
- Only a team can spend its budget, and only the lab's manager can change it.
- A team sees and changes only its own wells. Only it lists their samples, changes a sample's depth or
  deletes a well.
- No invitation whose sender is known can be accepted once that sender has been disabled or given a
  lower role.

**Wells and samples**

- No age, team or well is given a name that's taken, ignoring case and spacing.
- A well's team and unit never change. Once it has orders, only the lab changes its ages.
- A result always has its sample, and its age is on its well's list.
- A press acts only on the sample that the person chose, or is refused with a reason.
- After a change of depth, the conflicts, ranges and next sample are what they'd be if the depth had
  been typed right at first. An ordered sample's history shows every change made since it was ordered.

**The lab's work**

- Only the lab reports, confirms or sets aside a result. No answer erases an earlier one, or a request.
- An order can't be canceled, nor a request withdrawn, once the lab has started on it.
- Only its team asks for a second look at a sample, or withdraws the request. Neither ever changes a
  result, a range or the budget used.
- No sample has two open requests, even when teammates ask at once.
- The lab is told whenever a second look's sample isn't at the depth where it was first examined.

**Ranges**

- A younger result below an older one is flagged as a conflict, and never narrows a boundary. Only
  that younger, deeper result is left out, whichever was reported first.
- A result that's set aside never bounds a range, or makes another a conflict.
- A boundary's range runs from the deepest usable result on its younger side to the shallowest on its
  older side. The sample that's suggested for it is the stored one nearest its middle.
- A range says "Confirmed" only while both its ends are confirmed and no result contradicts either.
- The well's next sample is never one from a range or a bottom that's on hold. A hold never changes a
  range, or stops the team from ordering a stored sample.

## Other rules

### People and invitations

- A person is on one team at most, and teams are never removed. Someone from the lab may also be on a
  team, and then has the rights of both. Any manager can demote or disable another.
- Until an invitation is accepted, it can be withdrawn, which ends its link and frees the address. It
  can also be sent again, which ends the first link, and gives just the name, role and team that the
  new one says, even if that's no team. A specialist can do either only for a team member who is on no
  team yet.
- Disabling or demoting someone withdraws their open invitations in the same change, and the page says
  how many, if there were any. Enabling or promoting them again brings none back.

### Wells and their ages

- Teams' names have to differ, and so do those of a team's wells, and of a well's ages. Case doesn't
  count, nor white space at either end, and any run of it inside counts as one space. Twins that are
  already saved can be used, and kept through an edit to anything else, including the rest of a well's
  ages. Giving one of them another spelling of the same name is refused.
- A team can change a well's ages, or delete it, only while it has no orders. The lab can change the
  ages at any time, but can't remove one that's a current result. Ranges and conflicts follow at once.
- A standard list's ages go in by their dates among any standard ones that the well has, and otherwise
  at the end. An age that's typed always goes at the end. Any can then be moved.
- A well's form keeps its name, unit and list of ages on the device, until it's saved or canceled. It
  isn't saved while an age has been typed but not added. If an order locks the ages meanwhile, the
  form says so and drops its edit to them.

### Samples and orders

- A sample is known by its depth, so listing a depth again changes nothing. Depths are pasted as one
  column or one row, and a wider table is refused. A point is always a decimal point, so 1.200 is 1.2.
- A budget covers all of a team's wells, and can't be lowered below what the team has already ordered.
- An order uses one examination at once. Anyone on the team may cancel it, which gives that back. A
  sample that has been ordered can't be removed.

### Changing a depth

- Anyone on the team can change a sample's depth, whatever its status, and even with no budget left.
  Giving the same depth changes nothing.
- The sample takes its order, answers, confirmation and open request to the new depth. It keeps its
  place in the queue, even among requests that were made in one press. The old depth is no longer listed.
- If the sample has been ordered, the change adds a line to its history, by its time, and the page at
  the old depth links to the new one, unless the old is listed again. Canceling the order drops both.
- If the new depth is listed already, the two become one sample, which has the order and history of
  whichever was ordered. If both were, the change is refused, and the refusal says to cancel an order
  that isn't started, or give the other sample another depth.
- While the typed depth is another sample's, the dialog names it. It says that the two will become one,
  and that changing back won't separate them, or else that the other has been ordered too. The message
  after Save says so if two were joined, whatever the dialog had said.

### The queue and the lab's answers

- The queue has the orders and the requests, oldest first. A request is marked "Second look", with its
  note. The queue says how many samples are waiting for a result, and if any are, for a second look.
- A specialist may start on either, which tells the others that it's taken, or answer it at once. Any
  specialist can put it back, and the team can then cancel or withdraw it again.
- A specialist may report "No age", as for a barren sample. That uses an examination and narrows
  nothing.
- Asked or not, a specialist can confirm a result that has an age, with an optional note. That never
  ends a conflict or a hold.
- They can instead set it aside as caved or reworked, with a note. It then counts everywhere as "No age"
  does, so only a correction can follow. Its status is "Caved" or "Reworked", and its age is blank, in
  the list and the samples' spreadsheet.
- A correction needs a note that says why, and costs the team nothing. Only the last answer counts, so
  it ends a confirmation, even with the same age, or brings back a sample that was set aside.
- A sample's history has every answer, and every request that wasn't withdrawn, with who and when. Its
  page also names every result that it conflicts with, above or below.
- The list of samples marks a confirmed result, and an open request. The note there and in the
  spreadsheet is the last answer's, but a confirmation with no note leaves the one before it.

### Second looks

- A team can ask about a result that has an age, isn't confirmed and has no open request, even with no
  budget left. The result counts until the lab answers, and any answer closes the request.
- A sample's page asks with an optional note. A hold's button asks about all the samples that it names,
  and a range's about its two ends, in one press and with no note. Each skips those that can't be asked
  about. If that's all of them it isn't shown, and a press that comes too late is refused.
- Anyone on the team may withdraw a request that isn't started, and is refused if it has been answered
  or withdrawn already.
- The well's page and its card on the first screen say how many requests are open, if any are. They
  aren't counted as "at the lab".
- While a request is open on a sample that isn't where it got its first result, even "No age", its row
  in the queue and the specialist's form say "First examined as 400 m". Nothing is refused for that.

### Ranges and the next sample

- If no result has an age between two that were found, its boundaries are shown as one range.
- Of two samples that are equally near the middle of a range, the shallower is suggested.
- "Up to N to examine" supposes that each sample gives one of the two ages at its range's ends. The
  page says that it can take more, and shows the number in store.
- A well's next sample is the suggestion that's sure to take the most depth off its range, or the
  shallower of two. If there's none, it's the well's top sample, and then its bottom one, for as long as
  that could show another age. Any stored sample can still be ordered.
- The next sample passes over a range that has a sample at the lab, has an open request at either end
  or inside it, or is on hold. That range's card says why, and still offers the sample nearest its middle.
- A range's conflicts are the results that are both deeper and younger than its top result, or than its
  base result, and each counts once. If it has any, it says "In doubt" with their number, and never
  "Pinned". Otherwise it says "Confirmed" if both its ends are, whether or not it's pinned. The first
  screen shows "In doubt" and "Confirmed" too.
- The boundaries' spreadsheet has that number, or 0, under "Conflicts". Its last column, "Confirmed
  ends", is 0, 1 or 2.
- The page doesn't say that every boundary is pinned while a range is in doubt, a request is open or
  anything is on hold. During a hold it doesn't say that no sample is likely to show one, either.

### Holds

- The well's bottom is on hold while two or more conflicts lie below its deepest usable result, and
  its bottom sample would otherwise be suggested. That sample then isn't suggested at all. So there's
  no hold while that sample is at the lab, or once the well's oldest age has been found.
- A hold follows from the current results alone, so a correction can end it at once.
- The well's page says what is on hold, names the older result and its conflicts, and says that the
  lab should look at them again. If they're all confirmed, it says instead that faulting may have
  repeated the rock, and if each that isn't has an open request, that the lab has been asked.
- A held range's card gives no "up to N". The well's card on the first screen says "On hold", to the
  team and the lab.

### Presses that come too late

- A press on a sample is refused if, since it was chosen, it has been moved or removed, or another has
  been moved to its depth. That's so even if it has come back, or the two were joined. The refusal
  changes nothing for any sample in that press. Changes to other samples refuse nothing.
- A sample is chosen by opening "Change depth", ticking it or beginning a note for the lab, and otherwise
  by the press itself, as the page then showed it. After a refusal, the dialog has to be opened afresh,
  but a note stays, and can be sent again about the sample that's now shown. A tick is dropped once the
  list shows that its sample has gone, and never passes to another.
- An answer is also refused if a colleague has answered since the specialist read the sample, or if the
  order that their page showed has been canceled and placed again. Once the page shows another order or
  sample, its form starts over.
- Ordering a suggestion is refused if it's no longer made for the same range.
- A page from an earlier version is told to reload if the server no longer takes its calls.
