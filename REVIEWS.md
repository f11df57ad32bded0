# Reviews

## 2027-01-09, of c4efb60

I ran the built server, and used it from Chromium as several people, and by direct calls. I tried changes of depth at the limits, back and forth, and under a teammate's open dialog or late press. I also tried half-written answers after Back and a reload, 16 orders at once for the last 8 examinations, a stranger and another team, joining while invited, odd text in the spreadsheets, a kill and restart, and a store cut short. A well of 5,000 samples with a hold on 4,998 of them stayed quick. I found no way past the budget, or into another team's wells.

### Bugs, worst first

Each well has the ages Pliocene, Miocene, Oligocene and Eocene, and a sample every 10 m from 100 to 400. Ann and Bo are teammates.

**1. An open "Change depth" dialog changes a different sample, which gives a wrong range and drops a sample from the list.** This needs no race, since the dialog can stay open for any time.

- **Input:** 100 and 190 are Pliocene, and 400 is Miocene. On the page of 200, which is in store, Ann presses "Change depth" and types 205. Bo, who is putting right the same list, changes 200 to 205, and then 190 to 200. Five seconds later, Ann presses Save.
- **Right answer:** she's refused or warned, since Bo has already changed her sample. There are still 31 samples, and the range is 200–400. The ticket accepts just one of two teammates' changes to a sample, and NOTES.md says that the ranges are then as if the depths had been typed right at first.
- **What it did:** it said "The sample is now at 205 m." It had moved the Pliocene result, which Ann never chose, and joined it with the stored sample at 205. The range is 205–400, and there are 30 samples. The page behind the dialog had changed from "In store" to "Dated", but the dialog said nothing.
- **Also seen:** in the ticket's case 3, Ann has the dialog open to change 320 to 230. Bo does that first, and lists the real 320 again. Ann's Save takes that 320 off the list, with no line in any history. The next sample goes from 320 to 330.

**2. A late "Cancel order" cancels a different order, or none, with no message.** The press has to cross with a change of depth, so I held its request back, as a slow network would.

- **Input:** 150 and 160 are on order. Ann presses "Cancel order" on the page of 150. Before that arrives, Bo changes 150 to 155, and 160 to 150.
- **Right answer:** the order that she saw is canceled, or she's told that it wasn't. The other order stands, since nobody asked to cancel it.
- **What it did:** it canceled the order that had been at 160, and its history went with it. Hers is still on order at 155, and is still charged. With only Bo's first change, the call succeeds and cancels nothing. The page then links to the new depth, but doesn't say that the order stands.

**3. A specialist's answer is saved on the wrong sample, if the two were ordered in the same millisecond.** This takes two coincidences, so it will be rare.

- **Input:** Ann orders 200 and Bo orders 210 at once. By direct calls, the two got the same time on my second try. A specialist opens 200, which shows Ann's order, and sends Eocene. Before that arrives, the team swaps the depths: 200 to 999, 210 to 200, and 999 to 210.
- **Right answer:** it's refused. NOTES.md says that an answer "is refused if the order at that depth isn't the one that their page showed".
- **What it did:** it saved Eocene and the note on Bo's order, and said "Skua can now see the result for 200 m." Ann's order is still in the queue.

### For the owner to decide

I saw each of these. They look deliberate, but could hurt someone.

- **Should the team be told when two samples become one?** 200 is Pliocene and 220 is Miocene, so the next sample is 210. The team changes 200 to 210 by mistake, and then back. The stored 210 is gone, and the page says "Every boundary is pinned as tightly as the stored samples allow." The dialog has a general sentence about joining, but nothing says that it happened. A stored sample that's changed to any listed depth also vanishes, with no record.
- **What if both depths have been ordered?** This is the open question in NOTES.md. If 320 was typed for 230, and both have results, the change is refused. The team has to keep the conflict, make up a nearby depth, or have a good result set aside.
- **Should "1.200" be read as 1.2?** "Change depth" saves it at once, with no preview such as pasted depths get. Someone who meant 1200 has to notice, and change it again.
- **Should a wrong top result of the oldest age cause a hold?** 100 is Eocene, 200 Pliocene, 300 Miocene and 400 Oligocene. The three conflicts are shown, but there's no hold and no button to ask about them. "Next sample" says that no stored sample is likely to show a change of age.
- **May a specialist enable a team member whom the manager has disabled?** They can, and that person then spent the team's budget again. NOTES.md gives specialists only "invite or disable".
- **Should older invitations outlive their sender?** On a version from before senders were recorded, a manager invited a second address as a manager. After the upgrade they were disabled, and that link still made them a manager. README.md warns of this.
- **Should there be limits on wells and on changes of depth?** One team added 1,000 wells of 5,000 samples in 4 s, and the lab's list of wells then took 0.3 s. README.md warns of that. 1,000 changes to one sample took 1 s, and left a data folder of 3.6 MB.
