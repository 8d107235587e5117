# Next Update By

A public status page where every incident post promises the time of the next one, and the record of kept promises is public too.

- **Visitors** see the latest word on each incident, a countdown to the next, and for every closed incident, how many promises were kept and how many minutes they waited beyond them.
- **Responders** work from a desk that puts the soonest promise first. They can't publish over a colleague's post until they've read it, and an incident's owner is mailed five minutes before an update is due.
- **Managers** hand incidents over and invite responders. **Admins** also give out roles, and can demote or disable each other.

NOTES.md has the rules, and the questions that the brief left open.

## Starting it

    ADMIN_EMAIL=you@example.com ADMIN_PASSWORD=a-long-password stet run --watch

Open http://127.0.0.1:8081 and choose "Team sign-in". Name your service under Settings, and invite the team under People. Mail is printed instead of being sent. This and `stet test` need Node 22.15 or later, and `stet test --scripts` also needs Python 3.9 or later.

## What's proved

These are proved of every mutation and job, and are also checked at every save (src/state.stet and src/rules.stet):
- Nothing that's published is edited or removed, and nothing follows an incident's close.
- A new post carries the server's time and answers the promise that was outstanding. It never lowers the incident's missed promises or minutes late.
- A post is signed by the signed-in person who made it, and they had written or marked as read every post before it. Nobody marks posts for someone else, or in advance.
- Whoever opens an incident owns it, and only a manager or an admin changes that. A handover adds to a log that's never edited, and leaves the promise alone.

These are proved of single functions:
- A post either closes its incident or names a future time, and earns a kept promise just when it's in time (src/updates.stet).
- A wait is rounded up to whole minutes. Silence never improves an incident's score, and a closed incident's never changes (share/promises.stet).
- The list behind the desk has every open incident, with the soonest promise first (src/access.stet).
- What today's public queries tell a visitor doesn't depend on the team's names, or on owners, authors, reading or handovers (src/privacy.stet).

The proofs trust Stet's store and the server's clock. They can't tell whether someone who pressed "I've read this" did.

## What's only tested

- That an incident's score adds up correctly, which is compared with a minute-by-minute model, and the record's totals, sorting and search.
- That a fair post or handover is accepted and saved as it was written, and that a refusal says why.
- That the team's own queries refuse visitors, and everything about accounts and mail.
- Every screen: its figures, lists and drawings, and what happens with a stale page, two people at once, a lost reply or a restart.
- A history of 1,000 incidents in the built server (test/large_history.py).

## Reading the code

Start with share/incident.stet and share/promises.stet, which both sides use, and then src/state.stet and src/posting.stet. The page starts in site/src/app.stet.

The page uses Stet's look, data_table, dialog, menus, tabs, toasts, tooltips, avatar and icons. It leaves out relative_time, since countdowns have to be exact and follow the server's clock. It leaves out combobox, since a small team fits in a list that shows everyone's load at once, and shortcuts, since a post can't be taken back and shouldn't be one key away.

## Putting it online
Host it apart from the service that it reports on, on a machine whose clock is kept right. Promises go on running late while it's down. Stet's pages are experimental.

For a hosting service, run `stet release --verify --target x86_64-linux-gnu` and then `stet deploy docker`, which adds a Dockerfile and out/backup. Ship everything in out/, and give it these settings. `stet doc DEPLOY BACKUPS` has the rest.
- HOST=0.0.0.0 serves other machines, and PORT is 8080 by default. HOSTS lists the names that people call it by, separated by commas, such as notes.example.com or a router's nas.lan or nas.fritz.box. The server refuses any other, apart from an address or a local name such as localhost.
- STET_BEHIND_PROXY=https says that a proxy in front of it handles TLS. With no proxy, as on a local network, set it to `none`. Passwords and cookies then travel unencrypted.
- DATA is the folder that it saves in, which has to be on a disk that lasts. After the first start, set DATA_THERE=1, so that it won't start empty if that disk is missing. Back it up with `out/backup --from FOLDER --to NEW_FOLDER`, and never with cp.
- ADMIN_EMAIL and ADMIN_PASSWORD add an admin. Use an address that's yours, since its mail can reset the password. If no admin can sign in, a new address adds another.
- SMTP is the mail relay's HOST:PORT, and SMTP_LOGIN is user:password@HOST if it needs a login. MAIL_FROM is the sender's address, and SITE_URL is where a mail's links lead.
