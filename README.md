# Which Sample Next

A microfossil lab's portal. A drilling team lists the depths of its samples, and orders examinations from its budget. The lab's specialists assign each one an age. The team sees the range in which each change of age must lie, and which stored sample would narrow it most. [NOTES.md](NOTES.md) has the rules.

## Starting it

    ADMIN_EMAIL=you@example.com ADMIN_PASSWORD=a-long-password stet run --watch

That needs Node 22.15 or later. Open http://127.0.0.1:8081 and sign in. You're the lab's manager.

1. Under **Teams**, add a team and give it a budget.
2. Under **People**, invite its members, and the lab's specialists. `stet run` prints the mail with their links. To try it alone, put yourself on the team.
3. The team adds a well and its samples under **Wells**, and orders the one that's suggested. The lab reports its age from the **Queue**.
4. If a result looks wrong, the team asks for a free second look, from the sample's page, a range's card or a hold. That joins the queue, and the lab confirms the result, corrects it or sets it aside.
5. If it's the depth that was mistyped, the team presses **Change depth** on the sample's page. That's free, and the sample keeps its order and results. If the right depth is listed too, the two become one for good, and the dialog says so first.

**It's up to the lab to look at the same material again.** The app can't tell a mistyped depth from a result that was moved to get another sample examined for nothing. So if a second look's sample isn't where it got its first result, the queue and the form say so, as in "First examined as 400 m".

Anyone can also create an account, but sees nothing until the manager puts them on a team. Any manager can demote or disable another.

Disabling or demoting someone withdraws the unaccepted invitations that they were the last to send. **An invitation from before the app recorded senders stays,** since its sender isn't known. So after upgrading, look under **People** for anyone marked "Invited", and withdraw the invitation or send it again.

**Take a backup before upgrading.** Older data opens as it is. But once the lab has given an answer, or a sample has been removed or its depth changed, an earlier version refuses the data. One from before second looks also does once a request is open.

## What's proved

The proofs are about the server's queries and mutations, for calls that don't panic. They take the store's word for what it saves, and sign-in's for who is calling. They stop at the reply, so none covers the page.

A press names its sample by its depth and that depth's *turnover*, which counts the times that a sample has left it or been moved to it. The sample is *still there* if that depth is listed, and its turnover is the same. That the page sends the turnover that it showed when the person chose is only tested.

**For every change that the server can make** (src/rules.stet):

- A team's orders never exceed its budget. Every saved order is counted.
- Only a team places or cancels its orders, and only it or the lab changes its wells.
- A well's team and unit never change. Only its team lists its samples or deletes it. Once it has orders, only the lab changes its ages.
- No team is given another's name, and no well that of another of its team's. No well is given the same age twice. Twins that are already saved may stay. Which names count as the same, and finding a repeat in a list of ages, are only tested.
- Only the lab's manager sets a budget, or says who is on a team.
- Nobody can record an invitation as sent by someone else. Its sender is forgotten only when the invitee's name is removed too.
- Only the lab starts on a sample or a second look, or reports on it, which includes confirming it and setting it aside. No report is erased, and an order that has been started isn't canceled, unless the lab first puts it back.
- Only its team asks for a second look, or withdraws one, and not while it's started. A sample has one open request at most. An answer closes it, and keeps it in the history.
- Only its team moves an order to another depth. It arrives whole, at one depth that had no order, with one more line in its history, in the name of whoever moved it. No such line is changed or erased while the order stands.
- A depth's turnover rises whenever it stops being listed or an order is moved there, and never falls while the well exists.
- No order loses its sample or its well, and a current result's age stays on that well's list. This supposes that the rows were right when the server started, which is checked and not proved.

**That valid work is accepted, and saved as it was sent** (src/orders.stet, lab.stet, second_looks.stet and samples.stet):

- Ordering, canceling, removing, changing a depth, asking, withdrawing, starting, putting back and answering are each refused unless every sample that the press names is still there. The rest of this list is about presses that pass that test.
- A removal or a change of depth raises the turnover at just the depths that it names, even when it joins two samples.
- An order is accepted exactly when the sample is in one of the team's wells, hasn't been ordered, and there's budget left. It changes no other order. Ordering a suggestion needs all that too.
- A cancellation is accepted exactly when it's from the team, and the lab hasn't started. If the sample has no order, it's accepted and does nothing.
- A report that's up to date is accepted exactly when it's from the lab, is on an ordered sample, has one of the well's ages or none, and has a note if it's a correction.
- Confirming or setting aside, if it's up to date, is accepted exactly when it's from the lab and the result has an age. Setting aside also needs a note. A correction confirms nothing.
- An answer that's out of date is refused. That's when the sample has had an answer that the page didn't show, or was ordered at a different time than it showed.
- Asking is accepted exactly when it's from the team, and some sample that it names has an unconfirmed result with an age, and no open request. It opens one on just those. Withdrawing is accepted exactly when it's from the team, and a request is open and not started.
- Neither asking nor withdrawing changes a well, a result or the number of a team's orders. The ranges follow from those alone, as below.
- If adding or removing samples is accepted, it adds or removes just those.
- A change of depth is accepted exactly when it's from the team, and it wouldn't put two orders at one depth. The new depth is then listed in place of the old, and any order is there with its answers, its open request and one more line in its history. The reply says whether two samples were joined. No other order, well or budget used changes, and a refusal or the same depth changes nothing. The conflicts and ranges then follow from the present depths alone, as below.

**What a team is told about a well,** from the saved rows to the reply (`wells.one`, src/describing.stet and survey.stet):

- Every listed sample is there, with its turnover, its status, its reports, its changes of depth, whether it's confirmed, and any open request. Only its last report counts.
- A result is flagged as a conflict exactly when there's an older one above it.
- There's one range for each change of age, from the top down. It ends at two results that aren't conflicts, and any result between those is one.
- A result that's set aside never bounds a range, or makes another a conflict.
- A range's counts of conflicts and of confirmed ends are right. It only counts as confirmed while the lab has confirmed both ends, and no result contradicts either.
- A range's suggestion is the stored sample in it that's nearest the middle, or the shallower of two. There's one whenever any is stored there.
- A range is on hold exactly when it has a stored sample and two or more conflicts inside it. The hold names those conflicts and the range's top result. All that's said here of ranges and their suggestions, and above of orders, is true during a hold too.
- If the bottom is on hold, the hold names the deepest usable result and the two or more conflicts below it, and the bottom sample isn't suggested.
- The next sample is in store. It's the suggestion that's sure to take the most off its range, or the shallower of two. That passes over any range that's on hold, has a sample at the lab, or has an open request at an end or inside it. The well's top or bottom sample comes next only if no range is left.
- The next sample is never from a stretch of the well that already has two conflicts. A stretch runs from one usable result to the next, or to the well's end.
- Each answer is saved with its sample's depth. An open request, here and in the lab's queue, has the first answer's depth exactly when the sample isn't there. That leaves out a first answer from before depths were saved with them.
- The meter has the team's budget, and counts all of its orders. The lab's queue has exactly the orders with no report, and the open requests.

**For any results and samples** (share/ranges.stet):

- Adding a result that's younger than one above it moves no range. A wrong result that's too old can move one, or hide it.
- If the results are right, the real boundary is in its range.
- Following the suggestions never takes more than "up to N to examine", and can take just that many. That's if each sample gives one of the two ages at its range's ends.

**That teams are kept apart** (src/access.stet and privacy.stet):

- A saved well or examination opens only for its team and the lab, and the compiler checks that no query has another way to look inside one. The list of wells has exactly those that the person may see.
- Each of the fifteen queries and mutations that take a well's id refuses another team's well just as it does a missing one. A new one is only covered once it's added to `WellCall`.
- Changing another team's wells or orders makes no difference to what a team is told when it opens a well. That says nothing of the first screen, or of how long a reply takes.

## What's checked as the server runs

- The rules in src/rules.stet are also checked before each change is saved. One is only checked: that only the lab sets someone else's name.
- When a release first starts on saved rows, it checks the budgets, and each order's sample and age. It doesn't start if one is wrong.

## What's only tested

- Whether a well's top or bottom sample is suggested, and so just when its bottom is on hold. src/plain.tests compares whole surveys with a plain version.
- That following the next samples after one wrong result pays for two more conflicts at most.
- That disabling or demoting someone withdraws just their open invitations, and ends those links. src/invitations.tests compares generated runs with a plain list, and the compiler checks that no code outside src/people.stet disables an account or changes its role. That older invitations stay was tried by hand, on the last version's data.
- The first screen's summaries, including "On hold" and each range's counts, the counts of samples and of second looks, which samples the page offers to ask about, and the queue's order. src/model.tests compares them with a plain list, after each of a generated run of orders, cancellations, requests, answers, changes of depth and crashes.
- That ordering a suggestion is accepted while it's current, and refused once it isn't. That the other permitted changes are accepted, and that a well with orders isn't deleted.
- That a new well, a budget, a start on a sample or a request, and an invitation are saved as they were sent. The names, times and order of the lines in a sample's history, and the queue's marks and notes.
- That an order or a result is saved once, through races, lost replies and crashes, and a request or a change of depth through races and crashes.
- That a sample keeps its place in the queue when its depth changes.
- That each button, tick, note and dialog names the sample that was chosen, and an answer its order. src/late_presses.tests also sends each kind of press after generated changes to the list.
- Where an older result was first examined. That's worked out from the times in its history, so it can be wrong if the depth was changed in the same millisecond, or the clock was put back.
- That earlier versions' data opens. The scripts test/store_before_*.py each start on a small store that one of them saved.
- That no other reply tells another team anything about a well: the summaries, the spreadsheets, and those to its own changes.
- Signing in, invitations and withdrawing them, roles, the spreadsheets, reading pasted depths, the order of the standard ages, and all that the page shows, including the words "In doubt", "Confirmed" and "First examined as", and the warning of a join.

`stet prove` checks the proofs, and `stet test --scripts` runs the tests. Its scripts open the built server's page in Chromium, fill a well of 5,000 samples, and open the older stores. All but the first need Python 3.

## What many wells cost

A team's wells have no limit, and the lab's first screen surveys every well after each save. With 4,000 wells of 5,000 samples, which a script adds in a minute, that has been measured at 1.0 to 1.3 s. Each well that's fully examined adds 0.02 to 0.1 s. A well also keeps a small row for each depth that a sample has ever left or been moved to, until it's deleted, and that screen reads those too. So one team could slow it for the lab.

## The code

src/ is the server: start at state.stet, rules.stet and access.stet. site/src/ is the page, and share/ has what both use.

The page uses Stet's look, data table, sortable list, zoomable frame, dialogs, menus, tabs and toasts. It leaves out:

- panes, since the depth column needs only one width;
- combobox, since a well's ages are few, and are best seen in their order;
- uploads, since depths are pasted;
- tooltips, since the column's marks are SVG shapes with titles of their own.

## Putting it online
Stet's pages are experimental.

For a hosting service, run `stet release --verify --target x86_64-linux-gnu` and then `stet deploy docker`, which adds a Dockerfile and out/backup. Ship everything in out/, and give it these settings. `stet doc DEPLOY BACKUPS` has the rest.
- HOST=0.0.0.0 serves other machines, and PORT is 8080 by default. HOSTS lists the names that people call it by, separated by commas, such as notes.example.com or a router's nas.lan or nas.fritz.box. The server refuses any other, apart from an address or a local name such as localhost.
- STET_BEHIND_PROXY=https says that a proxy in front of it handles TLS. With no proxy, as on a local network, set it to `none`. Passwords and cookies then travel unencrypted.
- DATA is the folder that it saves in, which has to be on a disk that lasts. After the first start, set DATA_THERE=1, so that it won't start empty if that disk is missing. Back it up with `out/backup --from FOLDER --to NEW_FOLDER`, and never with cp.
- ADMIN_EMAIL and ADMIN_PASSWORD add a lab manager. Use an address that's yours, since its mail can reset the password. If no manager can sign in, a new address adds another.
- SMTP is the mail relay's HOST:PORT, and SMTP_LOGIN is user:password@HOST if it needs a login. MAIL_FROM is the sender's address, and SITE_URL is where a mail's links lead.
