# Next Update By

This is a public status page for a small online service. Every post about an incident promises the time of the next one, and the record of kept promises is public too.

- **Visitors** see the latest word on each incident and a countdown to the next. A closed incident shows how many promises were kept, and how many minutes people waited beyond them. Visitors can also follow incidents by mail.
- **Responders** post from a desk that puts the soonest promise first, and can say "No news yet" from there. They have to read a colleague's post before they publish. An incident's owner is mailed five minutes before an update is due, and again if it's missed.
- **Managers** also hand incidents over, invite responders and hear of every miss. **Admins** also give out roles, and can demote or disable each other.

## Try it

You need Stet, and Node 22.15 or later. Start the server from this folder:

    ADMIN_EMAIL=you@example.com ADMIN_PASSWORD=a-long-password stet run --watch

1. **Sign in.** Open http://127.0.0.1:8081 and choose "Team sign-in". Enter `you@example.com` and `a-long-password`, and press "Sign in".
2. **Open an incident.** Choose "Open an incident". Type `Checkout is failing` as what's wrong, and `We're looking into it.` as what you know. Choose "15 min", and press "Publish". The countdown to your next post begins.
3. **Post.** Type `A certificate expired.`, choose "Identified", and press "Publish". That keeps your first promise, and makes another for 30 minutes from now.
4. **Close it.** Type `It's fixed.`, choose "Resolved", and press "Publish and close" and then "Close it".
5. **Read its score.** Choose "Public page", which anyone can see. If both posts were in time, "Promises kept" is **2 of 2**, and "Minutes waited beyond them" is **0**.

Next, name your service under Settings, and invite the team under People. Until you set up a mail relay, each mail is printed in the terminal. Your data is saved in the folder data/.

## What's proved

`stet prove` proves these for every input. The first list holds for every change to the saved data, even by code that's added later, and is checked again at every save.

- Nothing that's published is edited or removed, and nothing follows an incident's close.
- A post carries the server's time and answers the outstanding promise. It either closes its incident, or promises a whole minute in the next 7 days.
- A post is signed by the person who made it, and they had written or marked as read every post before it. Nobody marks posts for someone else, or in advance.
- No change lowers an incident's missed promises or minutes late, and any change to it puts them on the record, where no clock can lower them. Lateness is only recorded for an overdue promise, and only up to the server's time.
- Whoever opens an incident owns it. Only a manager or an admin changes that, only while it's open, and without moving its promise. The log gets one true entry for each handover and no others, and is never edited.
- Only a manager or an admin renames the service, or sets someone else's name. No name is ever removed, and nobody is given one that another member has.
- An address only comes to follow something by using up a link that was made for that, and is under 24 hours old. It keeps what it follows and its stop link until it's removed, and is then left with no waiting mail or unused link.
- Each new post is queued for everyone who follows its incident, and mail is queued for nobody else. Short of a stop, an incident's posts leave an address's queue one at a time, oldest first.

The second list is about what the program does today.

- **Posting.** A responder can always open an incident with a promise for a later minute in the next 7 days. Once they've read an open one, they can close it or make such a promise, and nothing else is accepted. A post is saved as it was written, and earns a kept promise just when it's in time and no lateness was recorded.
- **No news yet.** It offers its fixed text, the latest post's stage and impact, and a promise for 15 minutes after the outstanding one. It's accepted just when the incident is open, the responder has read all of it, no post has come since the offer, and that time is still to come and within 7 days. It publishes just that offer, once at most, and never closes an incident, leaves it overdue or changes its owner.
- **Reading.** "I've read this" is accepted just when the page had every post. That button and posting mark only their own incident as read, and a handover marks none.
- **Handing over.** A manager's handover is accepted just when the incident is open, they knew of its latest handover, and it goes to someone else who has joined and isn't disabled. It's saved with that person and their note.
- **Scoring.** Each promise is compared with the time of the next post, or with the present if there's none yet. Each wait is rounded up to whole minutes, and is never less than what was recorded. Silence never improves a score, and a closed incident's never changes. The job that records lateness saves just the score at that moment, and the time that's set for its next run skips no late minute.
- **Open incidents.** The desk and the status page get each one once, as it's saved, with the soonest promise first. The desk also gets its owner and the number of unread posts, and an incident's own page gets all of it.
- **The record.** A closed incident's row has the title, closing time, length, worst impact and score of its saved posts. Its length is the sum of the gaps between them, and is never less than its minutes late. The status page leaves one out only for four that closed no earlier, and the unfiltered record counts all that have closed since 1970.
- **The headline.** It adds up, once each, the incidents that are open or were closed in the last 90 days. Its percentage is rounded down, and is never 100 if a promise was missed.
- **Following.** A confirmation link is accepted just when it's unused and within its 24 hours, and its address then follows what it was for, unless that has closed. A stop link removes nobody but its own follower. The count beside the publish button has each address that follows the incident once.
- **Followers' mail.** The next mail for an address and an incident is its oldest waiting post, or else a late notice whose promise is still unanswered. It's written only from what's public, and that follower's own zone and stop link. Short of a stop, a post leaves the queue just when the job that sends it says that it has been dealt with.
- **Privacy.** What a public query answers doesn't depend on the team's names, or on owners, authors, reading, handovers or followers. Only the headline depends on the time.

The proofs trust Stet's store, its sign-in and the server's clock. They end at what the server saves or returns, and say nothing of when a job runs, of a call that panics, or of whether someone really read a post. Those about scores, lengths and "No news yet" need each post to answer the one before it, or each promise to be a whole minute. Both are proved of every change, but data that another release saved is only checked for the first.

## What's only tested

`stet test` runs the real page against the real server, with a simulated clock, network and disk. `stet test --scripts` also runs the built server, and needs Python 3.9 or later.

- **Every screen** is tested for what it shows, even with a stale page, two people at once, a lost reply, a restart or a wrong clock on the device. That includes the team's names and handovers, the offer in the "No news yet" dialog, the order of the last four to close, and the record's order, search, paging and marks. It also includes that the older incident comes first in a tie between promises.
- **Lateness** is tested to reach the record within five seconds, through restarts and changes to the clock.
- **Accounts and access** are tested for who may use each route, who may send which invitation, and which spellings count as the same name. That no invitation outlasts its sender's right to send it is also checked at every save.
- **Sending mail** is tested for what each mail says, who gets it and when, which refusals skip it, and that it's dropped once it's stale. Waiting mail is tested through a restart and an upgrade. The compiler checks that all mail but invitations and password resets has one way out.
- **Following** is tested on generated histories, in which each follower gets just their posts, once and in order. The limits on links, which posts a confirmation brings, and that a used link stays used are only tested too. So is that a stop link removes its follower, and that nothing else does.
- **Privacy** is only tested for what a visitor is told on signing in, resetting a password or following, for when their live updates come, and for whether any other query answers them.
- **Size** is tested with 5,000 followers in simulation. The built server is tested with 999 followers, 1,000 incidents, a week of "No news yet", the longest requests, and several managers at once. Generated requests look for a panic.

## Limits

### Clocks
- If the server's clock is set back, the lateness that's on the record stays, even if the clock was fast when it was recorded. A late minute may take five seconds to get there. Minutes that pass while the server is down, or can't save, are lost if the clock is set back before it recovers. NOTES.md says what a step of under a minute, or over 30 days, does to a post.
- An incident's true length can't always be known after the clock is changed. A gap ends at the next post, or when its promise was last recorded as late if that's later, and is never below zero. So the gap in which the clock was set back can come out short, and one in which it was set forward comes out long.
- The page doesn't tell apart the two hours that share their times when the clocks go back.

### Using the page
- A handover or "I've read this" can need a second press after an earlier change.
- "No news yet" can promise a time that's seconds away, and each one that's in time counts as a kept promise. A day after a lost reply, its dialog can call a published post unpublished.
- A score with dozens of misses, or a very long name, can run off a phone's screen.
- Names are compared without catching invisible characters or look-alike letters, such as a Cyrillic "А" for a Latin "A". Names that already clashed stay until they're changed.

### Privacy and data
- The server's speed can give something away. A private save sends a visitor no live update, but other replies can be slower meanwhile. After any save, Stet also holds back live updates for up to a quarter of a second. A careful visitor who times those can tell whether an address is on the team, or roughly how many follow.
- Invitations from before senders were saved stay when anyone is disabled or demoted, so look under People after upgrading. Sending one again, or setting its role, makes it yours.
- The data folder and its backups hold followers' addresses and stop links, and restoring a backup brings back anyone who has stopped since. Back up before upgrading, since a release from before following refuses the data once anyone has asked to follow.

### Mail
These leave out invitations and password resets, which can wait ten minutes between tries, and are given up sooner.

- A mail is only skipped after a 5xx reply to its recipient or its text, with the code 5.1.1, 5.1.2, 5.1.3, 5.1.4, 5.1.6, 5.1.10, 5.2.1, 5.2.3, 5.3.4 or 5.6.x. That's logged, and the address goes on following. A relay that gives such a code for a wrong setting of its own still loses the mail.
- After any other refusal, such as "554 5.7.1" or a bare "550", a mail is tried and logged about every 30 seconds for as long as it's wanted, even if the address is dead or the post is taken for spam. That holds up the follower's later mail on that incident, and no other address, though each try takes its turn among the eight that are sent at a time.
- Mail that was put off comes within a minute of the relay taking mail again, unless there's a long queue of it. A connection that hangs is given a minute, which can add to that.
- A confirmation link can wait behind others that the relay puts off.
- A crash or a lost connection in mid-send may repeat a mail, and one that the relay already has in full may arrive after it has stopped being wanted.
- An outage of any length only delays a follower's posts. They reach the relay in order for each incident, but there's no order between incidents, or after the relay.
- With 5,000 followers, publishing takes under a second, lateness is still recorded in time, and neither team mail nor links wait behind their mail. We measured 0.07 s, during which other saves wait. The last follower may get a post a minute or more after it's published. If dozens of incidents need a late notice at the same moment, recording a late minute could take over five seconds.
- The site takes 1,000 requests to follow in an hour, from everyone together, so one visitor can use them up.

## Putting it online

Host it apart from the service that it reports on, on a machine whose clock is kept right. Promises go on running late while it's down. Stet's pages are experimental.

For a hosting service, run `stet release --verify --target x86_64-linux-gnu` and then `stet deploy docker`, which adds a Dockerfile and out/backup. Ship everything in out/, and give it these settings. `stet doc DEPLOY BACKUPS` has the rest.
- HOST=0.0.0.0 serves other machines, and PORT is 8080 by default. HOSTS lists the names that people call it by, separated by commas, such as status.example.com. The server refuses any other, apart from an address or a local name such as localhost.
- STET_BEHIND_PROXY=https says that a proxy in front of it handles TLS. With no proxy, as on a local network, set it to `none`. Passwords and cookies then travel unencrypted.
- DATA is the folder that it saves in, which has to be on a disk that lasts. After the first start, set DATA_THERE=1, so that it won't start empty if that disk is missing. Back it up with `out/backup --from FOLDER --to NEW_FOLDER`, and never with cp.
- ADMIN_EMAIL and ADMIN_PASSWORD add an admin. Use an address that's yours, since its mail can reset the password. If no admin can sign in, a new address adds another.
- SMTP is the mail relay's HOST:PORT, and SMTP_LOGIN is user:password@HOST if it needs a login. MAIL_FROM is the sender's address, and SITE_URL is where a mail's links lead.

## Reading the code

NOTES.md has the rules. Start with share/incident.stet and share/promises.stet, which both sides use, and then src/state.stet and src/posting.stet. The rules for every change are in src/rules.stet, and who may do what is in src/access.stet. Following starts in src/following.stet, the team's mail in src/team_mail.stet, and the page in site/src/app.stet.

The page uses Stet's look, data_table, dialog, menus, tabs, toasts, tooltips, avatar and icons. It leaves out relative_time, since countdowns have to be exact and follow the server's clock. It leaves out combobox, since a small team fits in a list that shows everyone's load at once, and shortcuts, since a post can't be taken back and shouldn't be one key away.
