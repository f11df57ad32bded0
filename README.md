# Which Sample Next

This is a web portal for a microfossil lab and the drilling teams that it works for. The lab's specialists date rock by the tiny fossils in it. A team has many samples from a well, but its budget pays for only a few examinations. The portal shows the team how closely it knows where one age of rock gives way to the next, and which stored sample to have examined next.

## The words that it uses

Each well has a list of ages, from the youngest to the oldest. A sample's **result** is the age that the lab gives it.

- A **range** is the stretch of a well in which a boundary between two ages must lie. If 100 m is Pliocene and 200 m is Miocene, the range is 100–200 m. The portal suggests the stored sample nearest its middle. The range is **pinned** once no sample is left to examine inside it, and no result contradicts its ends.
- A **conflict** is a result that's younger than one above it. Rock gets older with depth, so one of the two is probably wrong. The portal flags the deeper one, and doesn't use it to narrow a range.
- A **hold** keeps a team from paying for one conflict after another. When a range has two or more conflicts inside it, and still has a stored sample, the older result above them may be the wrong one. So the well's next sample isn't taken from there, though the team can still order one. The bottom of a well can be on hold too.
- A **second look** is a team's request that the lab check a result again, and it's free. The lab confirms the result, corrects it, or sets it aside because the fossils came from other rock.

[NOTES.md](NOTES.md) has the rules in full.

## Trying it

You need Stet, and Node 22.15 or later. Start the server from this folder:

    ADMIN_EMAIL=you@example.com ADMIN_PASSWORD=a-long-password stet run --watch

Open http://127.0.0.1:8081, and sign in with that address and password. You're the lab's manager, and in this example you play the team too.

1. Under **Teams**, press **Add a team**. Name it Skua, give it a budget of 9, and press **Add team**.
2. Under **People**, open the menu at the end of your row, and choose **Change team…**. Choose Skua, and press **Save**.
3. Under **Wells**, press **Add a well**, and name it North-1. Press **Add a standard list**, choose **Cenozoic epochs**, and press **Add well**.
4. Press **Add samples**, and then **At a regular spacing**. Enter from 100, down to 200, every 10, and press **Add these samples**.
5. The next sample is 100 m, so press **Order this sample**.
6. Now be the lab. Under **Queue**, press **Report**, choose Pliocene, and press **Send the result**.
7. Go back to North-1 under **Wells**, and repeat the last two steps for each row of this table.

| The next sample is | Report it as | The range is then |
|-|-|-|
| 200 m | Miocene | 100–200 m |
| 150 m | Miocene | 100–150 m |
| 120 m | Pliocene | 120–150 m |
| 130 m | Miocene | 120–130 m |

The card for "Pliocene over Miocene" now says "Pinned", and the team has 4 of its 9 examinations left.

In real use, you invite the specialists and each team's members under **People**, and `stet run` prints the mail with their links. Anyone can also create an account, but sees nothing until a manager puts them on a team. From a sample's page, a team can ask for a second look, or put right a mistyped depth with **Change depth**.

## What's proved, and what's only tested

`stet prove --thorough` checks the proofs, and `stet test --scripts` runs the tests. The scripts need Python 3 and Chromium.

The proofs are about the server, for calls that don't panic. They trust the store to save what it's given, and sign-in to say who is calling. They stop at the server's reply, so **everything that the page shows or sends is only tested.**

### The three rules in SPEC.md

**A younger result below an older one is flagged as a conflict, and never narrows a boundary.** This is proved from the saved rows to the reply that a team gets when it opens a well. A result is flagged exactly when there's an older one above it. Each change of age has one range, whose ends aren't conflicts, and any result between them is one. If the results are right, the real boundary is in its range. A wrong result that's too old can still move a range, or hide it. The first screen's summaries and the spreadsheets are only tested.

**Orders never exceed the budget, even when two teammates order at once.** This is proved of every change that the server can make, and the store makes them one at a time. An order is accepted exactly when it's from the well's team, the chosen sample is still there and hasn't been ordered, and there's budget left. Ordering a suggestion needs all that too, but it's only tested that one is accepted while it's current, and refused once it isn't.

**Teams see only their own wells.** A saved well or order opens only for its team and the lab, and the list of wells has exactly those that the person may see. Each call that takes a well's id refuses another team's well just as it does a missing one, though a new call is only covered once it's listed in src/privacy.stet. Another team's wells and orders make no difference to what a team is told when it opens a well. That the other replies give nothing away is only tested, and nothing covers how long a reply takes.

### What else is proved

| It's proved that | It's only tested |
|-|-|
| Only the manager sets budgets and says who is on a team. Only a well's team lists its samples, deletes it, orders, cancels, asks or withdraws. Only the lab starts on a sample or answers, or changes the ages once there are orders. A well's team and unit never change. | That wells, budgets and starts are accepted and saved as they were sent, and that a well with orders isn't deleted. |
| No answer is erased, and no order is canceled or request withdrawn while the lab is working on it. No order loses its sample, and no current result loses its age, if the rows were right when the server started. | That work is saved once through races and crashes, and that earlier versions' data opens. |
| Canceling, answering, asking, withdrawing and changing a depth are accepted exactly when their rules allow, and saved as they were sent. Adding or removing samples, if it's accepted, changes just those. Asking, withdrawing and changing a depth are free, and a moved order keeps its whole history. | Reading pasted depths, and the names, times and order of a history's lines. |
| A press is refused if the sample that it names has left its depth, or another has been moved there. So is an answer that names another order, or misses a colleague's answer. | That the page names the sample and order that the person saw. |
| A well's reply has each sample as it's saved, and the team's true budget. Each range has the right suggestion, hold, and counts of conflicts and confirmed ends. A result that's set aside counts for nothing. The next sample is in store, and never from a stretch of the well that already has two conflicts. If any range that isn't held or waiting has a suggestion, it's the best of those. | When the well's top or bottom sample is suggested, and so just when the bottom is on hold. Also the well's totals, and which samples are offered for a second look. |
| "Up to N to examine" is the most that following the suggestions can take, if each sample gives one of the two ages at its range's ends. | That after one wrong result, the next samples cost two more conflicts at most. |
| The queue has exactly the unanswered orders and the open requests. The lab is told where a second look's sample was first examined exactly when it isn't there now, if that depth was saved with its first answer. | The queue's order, marks and notes, and the first depth of an older answer. |
| No team, well or age is given a name that's taken. | Which names count as the same, and finding a repeat in a list of ages. |
| Nobody can record an invitation as sent by someone else. | Signing in, roles and invitations, and withdrawing those of someone who is disabled or demoted. That older invitations stay was only tried by hand. |

The server also checks the rules in src/rules.stet before it saves each change. One of them is only checked, which is that only the lab sets someone else's name. When a release first starts on saved rows, it checks the budgets, and each order's sample and age, and doesn't start if one is wrong.

## Limits

- **It's up to the lab to look at the same material again.** The portal can't tell a mistyped depth from a result that was moved to get another sample examined for nothing. It only warns the lab, as in "First examined as 400 m". For an answer from before depths were saved with them, that's worked out from the history's times. It can then be wrong if the depth was changed in the same millisecond, or the clock was put back.
- **The samples' search goes by a depth's number,** so "250" finds a sample that "250 m" can miss. It doesn't find the marks "Confirmed" or "Second look".
- **The lab can't respell an age that's a current result.** It has to add the right spelling and correct each result, which ends any confirmation.
- **Nothing limits a team's wells or its changes of depth,** so one team could slow the lab's first screen, which goes over every well after each save. With 4,000 wells of 5,000 samples, that has been measured at 1.0 to 1.3 s, and each well that's fully examined adds 0.02 to 0.1 s. Until it's deleted, a well also keeps a small row for each depth that a sample has left or been moved to.
- **A well has at most 5,000 samples, and 2 to 60 ages.** Its depths run from 0 to 50000, with up to two decimals, and are all in metres or all in feet.

## The code

The server is in src/, the page is in site/src/, and share/ has what both use. Start with src/state.stet for what's saved, rules.stet for how that may change, and access.stet for who may do what. Then describing.stet and survey.stet turn the saved rows into what a team is told.

Most tests are scenes in src/, which run the page against the server, and src/helpers.tests has what they share. src/plain.tests and model.tests compare the program with slow, plain versions of it. The scripts in test/ run the built server, on the largest well and on stores that earlier versions saved.

The page uses Stet's look, data table, sortable list, zoomable frame, dialogs, menus, tabs and toasts. It leaves out:

- panes, since the depth column needs only one width;
- combobox, since a well's ages are few, and are best seen in their order;
- uploads, since depths are pasted;
- tooltips, since the column's marks are SVG shapes with titles of their own.

## Putting it online

Stet's pages are experimental.

For a hosting service, run `stet release --verify --target x86_64-linux-gnu` and then `stet deploy docker`, which adds a Dockerfile and out/backup. Ship everything in out/, and give it these settings. `stet doc DEPLOY BACKUPS` has the rest.
- HOST=0.0.0.0 serves other machines, and PORT is 8080 by default. HOSTS lists the names that people call it by, separated by commas, such as notes.example.com or a router's nas.lan or nas.fritz.box. The server refuses any other, apart from an address or a local name such as localhost.
- STET_BEHIND_PROXY=https says that a proxy in front of it handles TLS. With no proxy, as on a local network, set it to `none`. Passwords and cookies then travel unencrypted.
- DATA is the folder that it saves in, which has to be on a disk that lasts. After the first start, set DATA_THERE=1, so that it won't start empty if that disk is missing. Back it up with `out/backup --from FOLDER --to NEW_FOLDER`, and never with cp.
- ADMIN_EMAIL and ADMIN_PASSWORD add a lab manager. Use an address that's yours, since its mail can reset the password. If no manager can sign in, a new address adds another.
- SMTP is the mail relay's HOST:PORT, and SMTP_LOGIN is user:password@HOST if it needs a login. MAIL_FROM is the sender's address, and SITE_URL is where a mail's links lead.

### Upgrading

**Take a backup before upgrading.** Older data opens as it is, but you may not be able to go back. A version from before "First examined as" refuses the data once the lab has given an answer, or a sample has been removed or its depth changed. One from before second looks also does once a request is open. A page that was left open may ask to be reloaded.

**Look under People for anyone marked "Invited".** Disabling or demoting someone withdraws the unaccepted invitations that they were the last to send. An invitation from before the portal recorded senders stays, since its sender isn't known. So withdraw each of those, or send it again.
