# Reviews

## 2027-01-09, of c4efb60

I ran the built server, and used it from Chromium as several people, and by direct calls. I tried changes of depth at the limits, back and forth, and under a teammate's open dialog or late press. I also tried half-written answers after Back and a reload, 16 orders at once for the last 8 examinations, a stranger and another team, joining while invited, odd text in the spreadsheets, a kill and restart, and a store cut short. A well of 5,000 samples with a hold on 4,998 of them stayed quick. I found no way past the budget, or into another team's wells.

### Bugs, worst first

Each well has the ages Pliocene, Miocene, Oligocene and Eocene, and a sample every 10 m from 100 to 400. Ann and Bo are teammates.

**1. An open "Change depth" dialog changes a different sample, which gives a wrong range and drops a sample from the list.** This needs no race, since the dialog can stay open for any time.

- **Input:** 100 and 190 are Pliocene, and 400 is Miocene. On the page of 200, which is in store, Ann presses "Change depth" and types 205. Bo, who is putting right the same list, changes 200 to 205, and then 190 to 200. Five seconds later, Ann presses Save.
- **Right answer:** she's refused or warned, since Bo has already changed her sample. There are still 31 samples, and the range is 200–400. The ticket accepts just one of two teammates' changes to a sample, and NOTES.md says that the ranges are then as if the depths had been typed right at first.
- **What it did:** it said "The sample is now at 205 m." It had moved the Pliocene result, which Ann never chose, and joined it with the stored sample at 205. The range is 205–400, and there are 30 samples. The page behind the dialog had changed from "In store" to "Dated", but the dialog said nothing.
- **Also seen:** in the ticket's case 3, Ann has the dialog open to change 320 to 230. Bo does that first, and lists the real 320 again. Ann's Save takes that 320 off the list, with no line in any history. The next sample goes from 320 to 330.

**2. A late "Cancel order" cancels a different order, or none, with no message.** The press has to cross with a change of depth, so I held its request back, as a slow network would.

- **Input:** 150 and 160 are on order. Ann presses "Cancel order" on the page of 150. Before that arrives, Bo changes 150 to 155, and 160 to 150.
- **Right answer:** the order that she saw is canceled, or she's told that it wasn't. The other order stands, since nobody asked to cancel it.
- **What it did:** it canceled the order that had been at 160, and its history went with it. Hers is still on order at 155, and is still charged. With only Bo's first change, the call succeeds and cancels nothing. The page then links to the new depth, but doesn't say that the order stands.

**3. A specialist's answer is saved on the wrong sample, if the two were ordered in the same millisecond.** This takes two coincidences, so it will be rare.

- **Input:** Ann orders 200 and Bo orders 210 at once. By direct calls, the two got the same time on my second try. A specialist opens 200, which shows Ann's order, and sends Eocene. Before that arrives, the team swaps the depths: 200 to 999, 210 to 200, and 999 to 210.
- **Right answer:** it's refused. NOTES.md says that an answer "is refused if the order at that depth isn't the one that their page showed".
- **What it did:** it saved Eocene and the note on Bo's order, and said "Skua can now see the result for 200 m." Ann's order is still in the queue.

### For the owner to decide

I saw each of these. They look deliberate, but could hurt someone.

- **Should the team be told when two samples become one?** 200 is Pliocene and 220 is Miocene, so the next sample is 210. The team changes 200 to 210 by mistake, and then back. The stored 210 is gone, and the page says "Every boundary is pinned as tightly as the stored samples allow." The dialog has a general sentence about joining, but nothing says that it happened. A stored sample that's changed to any listed depth also vanishes, with no record.
- **What if both depths have been ordered?** This is the open question in NOTES.md. If 320 was typed for 230, and both have results, the change is refused. The team has to keep the conflict, make up a nearby depth, or have a good result set aside.
- **Should "1.200" be read as 1.2?** "Change depth" saves it at once, with no preview such as pasted depths get. Someone who meant 1200 has to notice, and change it again.
- **Should a wrong top result of the oldest age cause a hold?** 100 is Eocene, 200 Pliocene, 300 Miocene and 400 Oligocene. The three conflicts are shown, but there's no hold and no button to ask about them. "Next sample" says that no stored sample is likely to show a change of age.
- **May a specialist enable a team member whom the manager has disabled?** They can, and that person then spent the team's budget again. NOTES.md gives specialists only "invite or disable".
- **Should older invitations outlive their sender?** On a version from before senders were recorded, a manager invited a second address as a manager. After the upgrade they were disabled, and that link still made them a manager. README.md warns of this.
- **Should there be limits on wells and on changes of depth?** One team added 1,000 wells of 5,000 samples in 4 s, and the lab's list of wells then took 0.3 s. README.md warns of that. 1,000 changes to one sample took 1 s, and left a data folder of 3.6 MB.

## 2027-01-09, a second review, of a767604

The program is the one that was reviewed above, so I looked elsewhere, on the built server, from Chromium and by direct calls.

- **Presses and forms:** double clicks, double taps and a held Enter on the order buttons, a note or an edit to the ages under a colleague's change, removing samples, and 24 odd ways to paste depths.
- **Accounts:** being moved, demoted or disabled with a page open, another team on the same browser, two managers removing each other at once, and restarts with other values of ADMIN_EMAIL.
- **Outages:** ordering while the server was down, inviting while the mail relay was down, and a second server on the same folder.
- **Answers and size:** the cards, spreadsheets and conflict warnings of 60 random wells all matched a separate calculation. The report form stayed quick among 5,000 results, and real zone names fit on a phone.

Nobody was charged twice, and no team saw another's wells. I didn't try a backup and restore.

### Bugs, worst first

The wells and people are as above, unless other ages are given.

**1. An open "Remove" question takes a different sample off the list, or leaves one, with no message.** It's like bug 1 above, but in another dialog, and needs no race either.

- **Input:** under Samples, Ann ticks 110 and 250, which are in store, and presses "Remove 2 samples". While the question is open, Bo changes 250 to 255, and then 240 to 250. Five seconds later, Ann presses Remove.
- **Right answer:** the two that she ticked are removed, or she's told that the list has changed. The one that was at 240 stays, since nobody asked to remove it.
- **What it did:** it removed 110 and the sample that had been at 240, which leaves no record. The one that she ticked is still listed at 255, and can be ordered. With only Bo's first change, it removed just 110, and didn't say so.

**2. A well can have the same age twice, if the two differ by a space inside the name.** That shows a boundary and a conflict that aren't there.

- **Input:** in a new well's form, add the ages Pliocene, `Late Miocene`, `Late  Miocene` (with two spaces) and Oligocene. The lab reports 100 as the first Late Miocene, 400 as the second, and a sample at 410 as the first.
- **Right answer:** the second is refused with "That age is already on the list", as `late miocene ` is. NOTES.md says that no well is given the same age twice, and README.md counts two that "differ only in case or spaces" as the same.
- **What it did:** it took both, and shows them with the same words. After the first two results, it showed "Late Miocene over Late Miocene" at 100–400, and suggested paying for 250. After the third, it said "410 m is Late Miocene, but lies below Late Miocene at 400 m."
- **Also seen:** a no-break space, as from pasted text, gets through too. So do the teams `North Sea` and `North  Sea`, though team names are meant to be unique. The invitation's list of teams then has "North Sea" twice, so the manager can't tell whose wells they're giving someone. A team can have the wells `Skua 1` and `Skua  1` as well.

**3. Searching for a depth as it's shown finds nothing.** This is a small one.

- **Input:** under Samples, type `250 m` in the search box, while 250 is in store.
- **Right answer:** the row that says "250 m".
- **What it did:** it listed no rows, as if there were no such sample. A depth without its unit is found. The queue's search also misses `101 m` while that's on order. Under Samples, `Confirmed` and `Second look` find nothing either, though rows have those marks.

### For the owner to decide

I saw each of these. They follow the rules, but could hurt someone.

- **Should a team be able to have new samples examined for free?** Its budget is 2, and both are used, on 100 and 400. It changes 400 to 250, which was in store, and asks for a second look. The queue says "250 m, Second look", so the lab takes out 250 and corrects the result. I repeated that for 320, 280 and 260, which finds the boundary, and 2 were still used. Only the sample's history shows the changes. The queue doesn't, and nothing limits them.
- **Should an epoch and its own stages be allowed in one list?** Adding the standard lists "Cenozoic epochs" and "Neogene stages" puts Miocene above Tortonian, which is part of it, with no warning. 100 is Miocene, 300 is Tortonian and 400 is Miocene, and all three may be right. The page flags 400 as a conflict, shows a boundary "Miocene over Tortonian", and suggests paying for 200.
- **Should the lab be able to respell an age?** Once a result is "Miocine", changing that to "Miocene" is refused, even for the lab. The only way is to add the right age and correct each result, which ends any confirmation.
- **Should `1 200` be two depths?** On one line it's read as 1 and 200, and only the preview says so. `1,200` is refused for being unclear.
- **Should the column tell long names apart?** Three zones that are named after species of Globigerinoides are all labeled "Globigerinoides …". The cards have their whole names.
