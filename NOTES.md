# Notes

## Open questions

None.

## Rules that must always hold

| Who | May see | May do |
|-|-|-|
| A visitor, or someone on no team | Nothing but their own account | Join, and sign in |
| A team member | Their team's wells, budget and teammates' names | Add wells and samples, change a sample's depth, order or cancel examinations, and ask for or withdraw second looks |
| A specialist | Every team's wells and budget, and all the accounts | Report, confirm, set aside and correct results, change a well's name and ages, and invite or disable team members' accounts |
| The lab's manager | The same | The same, and add teams, set budgets, give roles and put people on teams |

- A team's orders never exceed its budget, even when two teammates order at once.
- Nobody pays twice for a sample.
- Only a team can spend its budget, and only the lab's manager can change it.
- A team sees and changes only its own wells. Only it lists their samples, or deletes one.
- A press acts only on the sample that the person chose, or is refused with a reason.
- Only a sample's own team changes its depth, and an ordered sample's history shows every change made
  since it was ordered.
- After a change of depth, the conflicts, ranges and next sample are what they'd be if the depth had
  been typed right at first.
- A well's team and unit never change. Once it has orders, only the lab changes its ages.
- Only the lab reports, confirms or sets aside a result. No answer erases an earlier one, or a request.
- An order can't be canceled, nor a request withdrawn, once the lab has started on it.
- Only its team asks for a second look at a sample, or withdraws the request. Neither ever changes a
  result, a range or the budget used.
- The lab is told whenever a second look's sample isn't at the depth where it was first examined.
- No sample has two open requests, even when teammates ask at once.
- A result that's set aside never bounds a range, or makes another a conflict.
- A range says "Confirmed" only while both its ends are confirmed and no result contradicts either.
- A result always has its sample, and its age is on its well's list.
- No age, team or well is given a name that's taken, ignoring case and spacing.
- A younger result below an older one is flagged as a conflict, and never narrows a boundary. Only
  that younger, deeper result is left out, whichever was reported first.
- The well's next sample is never one from a range or a bottom that's on hold.
- A hold never changes a range, or stops the team from ordering a stored sample.
- A boundary's range runs from the deepest usable result on its younger side to the shallowest on its
  older side.
- The sample that's suggested for a boundary is the stored one nearest the middle of its range.
- No invitation whose sender is known can be accepted once that sender has been disabled or given a
  lower role.

## Other rules

- A person is on one team at most. Teams are never removed.
- The budget is the team's, covers all its wells, and is set by the lab's manager.
- A team may have any number of wells.
- Teams' names have to differ, and so do those of a team's wells, and of a well's ages. Case doesn't
  count, nor white space at either end, and any run of it inside counts as one space.
- Twins that are already saved can be used, and kept through an edit to anything else, including the
  rest of a well's ages. Giving one of them another spelling of the same name is refused.
- A well has 2 to 60 ages, and its depths are all in metres or all in feet.
- A standard list's ages go in by their dates among any standard ones that the well has, and otherwise
  at the end. An age that's typed always goes at the end. Any can then be moved.
- A well's form keeps its name, unit and list of ages on the device, until it's saved or canceled. It
  isn't saved while an age has been typed but not added. If an order locks the ages meanwhile, the
  form says so and drops its edit to them.
- A sample is known by its depth, from 0 to 50000 with up to two decimals. A well has at most 5,000.
  Listing a depth again changes nothing.
- Anyone on the team can change a sample's depth from its page, whatever its status. It's free, even
  with no budget left. Giving the same depth changes nothing.
- The sample takes its order, answers, confirmation and open request to the new depth, and the old one
  is no longer listed. It keeps its place in the queue, even among requests that were made in one press.
- If the new depth is listed already, the two become one sample, which has the order and history of
  whichever was ordered. If both were, the change is refused, and the refusal says to cancel an order
  that isn't started, or give the other sample another depth.
- While the typed depth is another sample's, the dialog names it. It says that the two will become one,
  and that changing back won't separate them, or else that the other has been ordered too. The message
  after Save says so if two were joined, whatever the dialog had said.
- A change adds a line to the history, by its time, only if the sample that's changed has been ordered.
  Canceling the order drops those lines with the rest.
- The page at an ordered sample's old depth links to where it is now, unless that depth is listed again.
- A press on a sample is refused if, since it was chosen, it has been moved or removed, or another has
  been moved to its depth. That's so even if it has come back, or the two were joined. The refusal says
  why, and changes nothing for any sample in that press. Changes to other samples refuse nothing.
- A sample is chosen by opening "Change depth", ticking it or beginning a note for the lab, and otherwise
  by the press itself, as the page then showed it. The dialog has to be opened afresh after a refusal.
  A note stays, and can be sent again about the sample that's now shown.
- A tick is dropped once the list shows that its sample has gone, and never passes to another.
- A specialist's answer is also refused if the order that their page showed has been canceled and placed
  again. Once the page shows another order or sample, its form starts over.
- A page from before presses named their samples is told to reload.
- Depths are pasted as one column or one row, and a wider table is refused. A point is always a
  decimal point, so 1.200 is 1.2.
- An order uses one examination from the budget at once. Canceling it gives that back, and anyone on
  the team may cancel. A sample that has been ordered can't be removed.
- A budget can't be lowered below what the team has already ordered.
- Of two samples that are equally near the middle of a range, the shallower is suggested.
- A specialist may start on a sample, which tells the others that it's taken, or report on it at once.
  Any specialist can put a started sample back in the queue, and the team can then cancel it again.
- A specialist may report "No age", as for a barren sample. That uses an examination and narrows
  nothing.
- A correction needs a note that says why, and costs the team nothing. It confirms nothing, even with
  the same age.
- A team can ask for a second look at a result that has an age, isn't confirmed and has no open
  request. It's free, even with no budget left.
- A sample's page asks with an optional note, and names every result that it conflicts with, above or
  below. A hold's button asks about all the samples that it names, and a range's about its two ends,
  in one press and with no note. Each skips those that can't be asked about. If that's all of them it
  isn't shown, and a press that comes too late is refused.
- Requests are in the queue among the orders, oldest first, marked "Second look", with their notes.
  They're started and put back as orders are. Anyone on the team may withdraw one that isn't started,
  and is refused if it has been answered or withdrawn already.
- While a request is open on a sample that isn't where it got its first result, even "No age", its row
  in the queue and the specialist's form say "First examined as 400 m". Nothing is refused for that.
- The queue says how many samples are waiting for a result, and if any are, how many for a second look.
- A result counts while its request is open. The well's page and its card on the first screen say how
  many are open, if any are. They aren't counted as "at the lab".
- Asked or not, a specialist can confirm a result that has an age, with an optional note, or set it
  aside as caved or reworked, with a note. Either, or a correction, closes any open request, and is
  refused if a colleague has answered since the specialist read the sample.
- Only the last answer counts, so a correction ends a confirmation, or brings back a sample that was
  set aside. The history has every answer, and every request that wasn't withdrawn, with who and when.
- A sample that's set aside counts everywhere as "No age" does, so only a correction can follow. Its
  status is "Caved" or "Reworked", and its age is blank, in the list and the samples' spreadsheet.
- The list of samples marks a confirmed result, and an open request. The note there and in the
  spreadsheet is the last answer's, but a confirmation with no note leaves the one before it.
- Confirming never ends a conflict or a hold.
- If no result has an age between two that were found, its boundaries are shown as one range.
- "Up to N to examine" supposes that each sample gives one of the two ages at its range's ends. One
  that doesn't can make it take more, and the page says so, and shows the number in store.
- A well's "next sample" is the suggestion that's sure to take the most depth off its range, leaving
  out any range that has a sample at the lab, has an open request at either end or inside it, or is on
  hold. Of two that are as good, it's the shallower. If there's none, it's the well's top sample, and
  then its bottom one, for as long as that could show another age. Any stored sample can still be
  ordered.
- The card of a range with such a request says that it's waiting, and still offers its sample.
- A range is on hold while it has a stored sample and two or more conflicts inside it.
- The well's bottom is on hold while two or more conflicts lie below its deepest usable result, and
  its bottom sample would otherwise be suggested. That sample then isn't suggested at all. So there's
  no hold while that sample is at the lab, or once the well's oldest age has been found.
- A hold follows from the current results alone, so a correction can end it at once.
- The well's page says what is on hold, names the older result and its conflicts, and says that the
  lab should look at them again. If they're all confirmed, it says instead that faulting may have
  repeated the rock, and if each that isn't has an open request, that the lab has been asked. It
  doesn't then say that every boundary is pinned, or that no sample is likely to show one.
  The well's card on the first screen says "On hold", to the team and the lab.
- A held range's card says so, gives no "up to N", and still offers the sample nearest its middle.
- In the boundaries' spreadsheet, "Conflicts" counts those that are both deeper and younger than the
  range's top result, or than its base result. Each counts once, and none is 0. The last column,
  "Confirmed ends", is 0, 1 or 2.
- A range whose count of conflicts isn't 0 says "In doubt", with that count, and never "Pinned".
  Otherwise it says "Confirmed" if both its ends are, whether or not it's pinned. The first screen
  shows "In doubt" and "Confirmed" too.
- While a range is in doubt or a request is open, the page doesn't say that every boundary is pinned.
- Ordering a suggestion is refused if it's no longer made for the same range.
- A team can change a well's ages, or delete it, only while it has no orders. The lab can change the
  ages at any time, but can't remove one that's a current result. Ranges and conflicts follow at once.
- Someone from the lab may also be on a team, and then has the rights of both.
- An invitation can be withdrawn until it's accepted, which ends its link and frees the address. A
  specialist can only withdraw that of a team member who is on no team yet.
- Inviting someone again ends their first link, and gives them just the name, role and team that the
  new invitation says, even if that's no team. A specialist can only invite again a team member who
  is on no team yet.
- When someone is disabled or given a lower role, each unaccepted invitation that they were the last
  to send is withdrawn in the same change. The page says how many, if there were any. Enabling or
  promoting them again brings none back. Accepted invitations stay, and so do older ones whose sender
  isn't known.
