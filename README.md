# Which Sample Next

A microfossil lab's portal. A drilling team lists the depths of its samples, and orders examinations from its budget. The lab's specialists assign each one an age. The team sees the range in which each change of age must lie, and which stored sample would narrow it most. [NOTES.md](NOTES.md) has the rules, and the open questions.

## Starting it

    ADMIN_EMAIL=you@example.com ADMIN_PASSWORD=a-long-password stet run --watch

That needs Node 22.15 or later. Open http://127.0.0.1:8081 and sign in. You're the lab's manager.

1. Under **Teams**, add a team and give it a budget.
2. Under **People**, invite its members, and the lab's specialists. `stet run` prints the mail with their links. To try it alone, put yourself on the team.
3. The team adds a well and its samples under **Wells**, and orders the one that's suggested. The lab reports its age from the **Queue**.

Anyone can also create an account, but sees nothing until the manager puts them on a team. Any manager can demote or disable another.

## What's proved

For every change that the server can make (src/rules.stet):

- A team's orders never exceed its budget.
- Only a team places or cancels its orders, and only it or the lab changes its wells.
- Only the lab's manager sets a budget, or says who is on a team.
- Only the lab starts on a sample or reports on it. No report is erased, and an order that has been started isn't canceled.

For any list of results or samples (share/ranges.stet):

- A result is found to be a conflict exactly when there's an older one above it.
- A range ends at two results that aren't conflicts, and no other usable result would narrow it. There's a range whenever there's a usable result on each side.
- Adding a conflicting result moves no range. If the results are right, the real boundary is in its range.
- The best sample for a range is the one inside it that's nearest the middle, and there's one whenever any is inside.

A saved well or examination opens only for its team and the lab (`access.open`), and the compiler checks that no query has another way to look inside one.

## What's only tested

- Gathering a well's results and stored samples for those functions, and choosing which range to narrow first.
- That a permitted order or result is accepted, and saved as it was sent, once, through races, lost replies and crashes.
- That no reply tells another team anything about a well, even that it exists.
- That an examination has its sample, and an age from its well's list. This is also checked on every change.
- Who may list samples, change ages or delete a well, within a team and the lab.
- Signing in, the spreadsheets, and all that the page shows.

`stet prove` checks the proofs, and `stet test --scripts` runs the tests. Its scripts open the built server's page in Chromium, and fill a well of 5,000 samples, which needs Python 3.

## The code

src/ is the server: start at state.stet, rules.stet and access.stet. site/src/ is the page, and share/ has what both use.

The page uses Stet's look, data table, sortable list, zoomable frame, dialogs, menus, tabs and toasts. It leaves out:

- panes, since the depth column needs only one width;
- combobox, since a well's ages are few, and are best seen in their order;
- uploads, since depths are pasted;
- tooltips, since the column's marks are SVG shapes with titles of their own.

## Putting it online
Stet's pages are experimental.

For a hosting service, run `stet release --verify --target x86_64-linux-gnu` and then `stet deploy docker`, which adds a Dockerfile and out/backup. Ship everything in out/, and give it these settings. `stet doc DEPLOY BACKUPS` has the rest.
- HOST=0.0.0.0 serves other machines, and PORT is 8080 by default. HOSTS lists the names that people call it by, separated by commas, such as notes.example.com or a router's nas.lan or nas.fritz.box. The server refuses any other, apart from an address or a local name such as localhost.
- STET_BEHIND_PROXY=https says that a proxy in front of it handles TLS. With no proxy, as on a local network, set it to `none`. Passwords and cookies then travel unencrypted.
- DATA is the folder that it saves in, which has to be on a disk that lasts. After the first start, set DATA_THERE=1, so that it won't start empty if that disk is missing. Back it up with `out/backup --from FOLDER --to NEW_FOLDER`, and never with cp.
- ADMIN_EMAIL and ADMIN_PASSWORD add a lab manager. Use an address that's yours, since its mail can reset the password. If no manager can sign in, a new address adds another.
- SMTP is the mail relay's HOST:PORT, and SMTP_LOGIN is user:password@HOST if it needs a login. MAIL_FROM is the sender's address, and SITE_URL is where a mail's links lead.
