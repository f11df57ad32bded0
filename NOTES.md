# Notes

## Open questions

None.

## Rules that must always hold

| Who | May see | May do |
|-|-|-|
| A visitor, or someone on no team | Nothing but their own account | Join, and sign in |
| A team member | Their team's wells, budget and teammates' names | Add wells and samples, and order or cancel examinations |
| A specialist | Every team's wells and budget, and all the accounts | Report and correct results, change a well's name and ages, and invite or disable team members' accounts |
| The lab's manager | The same | The same, and add teams, set budgets, give roles and put people on teams |

- A team's orders never exceed its budget, even when two teammates order at once.
- Nobody pays twice for a sample.
- Only a team can spend its budget, and only the lab's manager can change it.
- A team sees and changes only its own wells. Only it lists their samples, or deletes one.
- A well's team and unit never change. Once it has orders, only the lab changes its ages.
- Only the lab reports results. A correction never erases what was reported before.
- An order can't be canceled once the lab has started on it.
- A result always has its sample, and its age is on its well's list.
- No well is given the same age twice, ignoring case.
- A younger result below an older one is flagged as a conflict, and never narrows a boundary. Only
  that younger, deeper result is left out, whichever was reported first.
- The well's next sample is never one from a range or a bottom that's on hold.
- A hold never changes a range, or stops the team from ordering a stored sample.
- A boundary's range runs from the deepest usable result on its younger side to the shallowest on its
  older side.
- The sample that's suggested for a boundary is the stored one nearest the middle of its range.
- No invitation whose sender is known can be accepted once that sender has been disabled or given a
  lower role.

## Other rules

- A person is on one team at most. Teams are never removed.
- The budget is the team's, covers all its wells, and is set by the lab's manager.
- A team may have any number of wells.
- Team names are unique, and so are the names of a team's wells, ignoring case.
- A well has 2 to 60 ages, and its depths are all in metres or all in feet.
- A standard list's ages go in by their dates among any standard ones that the well has, and otherwise
  at the end. An age that's typed always goes at the end. Any can then be moved.
- A well's form keeps its name, unit and list of ages on the device, until it's saved or canceled. It
  isn't saved while an age has been typed but not added. If an order locks the ages meanwhile, the
  form says so and drops its edit to them.
- A sample is known by its depth, from 0 to 50000 with up to two decimals. A well has at most 5,000.
  Listing a depth again changes nothing.
- Depths are pasted as one column or one row, and a wider table is refused. A point is always a
  decimal point, so 1.200 is 1.2.
- An order uses one examination from the budget at once. Canceling it gives that back, and anyone on
  the team may cancel. A sample that has been ordered can't be removed.
- A budget can't be lowered below what the team has already ordered.
- Of two samples that are equally near the middle of a range, the shallower is suggested.
- A specialist may start on a sample, which tells the others that it's taken, or report on it at once.
  Any specialist can put a started sample back in the queue, and the team can then cancel it again.
- A specialist may report "No age", as for a barren sample. That uses an examination and narrows
  nothing.
- A correction needs a note that says why, and costs the team nothing. Only the last report counts.
- If no result has an age between two that were found, its boundaries are shown as one range.
- "Up to N to examine" supposes that each sample gives one of the two ages at its range's ends. One
  that doesn't can make it take more, and the page says so, and shows the number in store.
- A well's "next sample" is the suggestion that's sure to take the most depth off its range, leaving
  out any range that has a sample at the lab or is on hold. Of two that are as good, it's the
  shallower. If there's none, it's the well's top sample, and then its bottom one, for as long as that
  could show another age. Any stored sample can still be ordered.
- A range is on hold while it has a stored sample and two or more conflicts inside it.
- The well's bottom is on hold while two or more conflicts lie below its deepest usable result, and
  its bottom sample would otherwise be suggested. That sample then isn't suggested at all. So there's
  no hold while that sample is at the lab, or once the well's oldest age has been found.
- A hold follows from the current results alone, so a correction can end it at once.
- The well's page says what is on hold, names the older result and its conflicts, and says that the
  lab should look at them again. It doesn't then say that every boundary is pinned, or that no sample
  is likely to show one. The well's card on the first screen says "On hold", to the team and the lab.
- A held range's card says so, gives no "up to N", and still offers the sample nearest its middle.
- The last column of the boundaries' spreadsheet, "Conflicts", counts those that are both deeper and
  younger than the range's top result, or than its base result. Each counts once, and none is 0.
- Ordering a suggestion is refused if it's no longer made for the same range.
- A team can change a well's ages, or delete it, only while it has no orders. The lab can change the
  ages at any time, but can't remove one that's a current result. Ranges and conflicts follow at once.
- Someone from the lab may also be on a team, and then has the rights of both.
- An invitation can be withdrawn until it's accepted, which ends its link and frees the address. A
  specialist can only withdraw that of a team member who is on no team yet.
- Inviting someone again ends their first link, and gives them just the name, role and team that the
  new invitation says, even if that's no team. A specialist can only invite again a team member who
  is on no team yet.
- When someone is disabled or given a lower role, each unaccepted invitation that they were the last
  to send is withdrawn in the same change. The page says how many, if there were any. Enabling or
  promoting them again brings none back. Accepted invitations stay, and so do older ones whose sender
  isn't known.
