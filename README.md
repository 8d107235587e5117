# Next Update By

A public status page where every incident post promises the time of the next one, and the record of kept promises is public too.

- **Visitors** see the latest word on each incident, a countdown to the next, and for every closed incident, how many promises were kept and how many minutes they waited beyond them. They can follow one incident by mail, or all of them, and are then sent each post, and a notice if an update is five minutes late.
- **Responders** work from a desk that puts the soonest promise first. With nothing new to say, they can publish "No news yet" from there, which promises the next update 15 minutes after the outstanding one. They can't publish over a colleague's post until they've read it, and an incident's owner is mailed five minutes before an update is due. If it's missed, they're mailed again, and so are the managers and admins.
- **Managers** hand incidents over and invite responders. **Admins** also give out roles, and can demote or disable each other.

NOTES.md has the rules, and the open questions.

## Limits

- **If the server's clock is set back,** lateness that's on the record stays. A late minute may take five seconds to get there. Minutes that pass while the server is down, or can't save, only get there once it's back, so setting the clock back before then loses them. The app can't know which time was right, so lateness that's recorded under a fast clock stays too. NOTES.md says what a step of under a minute, or over 30 days, does to a post.
- **An incident's true length can't always be known after the clock is set back.** It's the sum of the gaps between its posts. A gap ends at the next post, or when its promise was last recorded as late if that's later, and is never below zero. So the gap in which the clock was set back can come out short, even as nothing, and one in which it was set forward comes out long.
- **Invitations from before senders were saved** stay when anyone is disabled or demoted, since their sender is unknown. So look under People after upgrading. Sending one again, or setting its role, makes it yours.
- **The server's speed can still give something away.** A private save, as for a password link or a follower's mail, sends a visitor no live update. But it takes work, so other replies can be slower meanwhile. And after any save, Stet holds back live updates for up to a quarter of a second, which can delay a post or a late minute that comes just then. A visitor who times those can tell that something was being saved, and with care, whether an address is on the team or roughly how many follow.
- **Look-alike letters aren't caught** when names are compared, such as a Cyrillic "А" for a Latin "A", and nor are invisible characters. Names that already clashed stay until they're changed.

### Mail

These cover all mail but invitations and password resets, which can wait ten minutes between tries, and are given up sooner.

- **A mail is only skipped if the reply's codes say that the address or the mail itself is bad.** That's a 5xx reply to its recipient or its text, with the code 5.1.1, 5.1.2, 5.1.3, 5.1.4, 5.1.6, 5.1.10, 5.2.1, 5.2.3, 5.3.4 or 5.6.x. It's logged and holds up nothing, and the address goes on following. After any other refusal, such as "554 5.7.1" or a bare "550", it's tried about every 30 seconds for as long as it's wanted. That holds up a follower's later mail on that incident, and no other address, though each try takes its turn among the eight that are sent at a time.
- **A reply can't always say whose fault it is.** A relay that gives one of those codes for a wrong setting of its own still loses the mail. A dead address that's refused in other words, or a post that's refused as spam, is tried without end, until the relay takes it or the address stops. The log shows those tries.
- **Mail that was put off comes within a minute of the relay taking mail again,** unless there's a long queue of it. A connection that hangs is given a minute, which can add to that.
- **Mail that's no longer wanted is dropped up to its last line.** One that the relay already has in full may still arrive.

### Followers' mail

- **Each incident's mail reaches the relay in order for each address,** through restarts, and a relay that's down or set up wrongly for a day. It's never given up, so a longer outage only delays it. There's no order between incidents, and what happens after the relay is up to the relay.
- **A crash or a lost connection in mid-send may repeat a mail.** One that's already being handed to the relay may arrive after a stop.
- **With 5,000 followers, publishing takes under a second,** lateness is still recorded in time, and neither team mail nor confirmation links wait behind theirs. We measured 0.07 s, during which other saves wait. Each late notice is queued in the same way, so dozens of incidents that are five minutes late at the same moment could take more than a late minute's five seconds. Eight mails are sent at a time, so the last of 5,000 may follow its post by a minute or more.
- **A promise is judged by its post, never by its mail.**
- **The site takes 1,000 requests to follow in an hour,** from everyone together, so one visitor can use them up. An address is sent three confirmation links in 24 hours at most, and each works once, within 24 hours.
- **The data folder and its backups hold followers' addresses and stop links.** Restoring a backup brings back anyone who has stopped since it was made. Back up before upgrading, since a release from before following refuses the data once anyone has asked to follow.

## Starting it

    ADMIN_EMAIL=you@example.com ADMIN_PASSWORD=a-long-password stet run --watch

Open http://127.0.0.1:8081 and choose "Team sign-in". Name your service under Settings, and invite the team under People. Mail is printed instead of being sent. This and `stet test` need Node 22.15 or later, and `stet test --scripts` also needs Python 3.9 or later.

## What's proved

**Of every mutation and job,** even one that's added later. These are also checked at every save (src/state.stet and src/rules.stet).
- Nothing that's published is edited or removed, and nothing follows an incident's close.
- A new post carries the server's time and answers the promise that was outstanding.
- No change lowers an incident's missed promises or minutes late. Any change to the incident puts them on the record, where no clock can lower them either.
- Lateness is only recorded for a promise that's overdue, and only up to the server's time.
- A post either closes its incident, or promises a whole minute in the next 7 days.
- A post is signed by the signed-in person who made it, and they had written or marked as read every post before it. Nobody marks posts for someone else, or in advance.
- Whoever opens an incident owns it. Only a manager or an admin changes that, only while it's open, and without moving its promise.
- Each handover adds one entry to a log that's never edited, with its real manager, old owner, new owner and time. The log gets no other entries.
- Only a manager or an admin renames the service, or sets someone else's name. No name is ever removed.
- Nobody is given a name that another member has. Which spellings count as the same name is only tested.
- An address only comes to follow something by using up a link that was made for it, for that incident or for all, and is under 24 hours old. While it's a follower, it keeps what it follows and its stop link.
- Mail is only queued for an address that follows its incident. A follower who is removed is left with no waiting mail and no unused link.
- Each new post is queued for everyone who follows its incident. An incident's waiting posts leave an address's queue one at a time, oldest first, unless the address stops. That no post is queued a second time is only tested.

**Of the mutations that the page calls** (src/posting.stet, src/updates.stet, src/no_news.stet and src/handovers.stet).
- A responder can open an incident with any promise for a later minute in the next 7 days. Once they've read an open one, they can always close it or make such a promise. Nothing else is accepted.
- A post is saved as it was written, for the minute that was asked, and earns a kept promise just when it's in time and no lateness was recorded.
- "No news yet" offers its fixed text, the latest post's stage and impact, and a promise for 15 minutes after the outstanding one. It's offered and accepted just when the incident is open, the responder has read all of it, and that time is still to come and within 7 days.
- "No news yet" publishes just that offer, and only if no post has come since, so one confirmation publishes once at most. It never closes an incident, leaves it overdue or changes its owner.
- "I've read this" is accepted just when the page had as many posts as are saved.
- Posting, or pressing "I've read this", marks only that incident as read, and a handover marks none. A mutation that's added later needs such a claim too, or it could mark posts for its caller unasked.
- A manager's handover is accepted just when the incident is open, they knew of its latest handover, and it goes to someone else who has joined and isn't disabled. It's saved with that person and that note.

**Of the job that records lateness** (src/lateness.stet and share/promises.stet).
- The time that's worked out for its next run skips no late minute. When it runs, it records just what the incident's score is at that moment.

**Of following by mail** (src/following.stet, src/delivery.stet and src/desk.stet).
- A confirmation link is accepted just when it's unused and within its 24 hours. Its address then follows what it was for, unless that has closed. That the link is mailed only to that address, when its 24 hours begin, and that it stays used, are only tested.
- A stop link removes nobody but its own follower. That it does remove them, and that nothing else does, is only tested.
- The next mail that's made for an address and an incident is the oldest post that's waiting, or else a late notice whose promise is still unanswered. It's written from the incident, the service's name and address, and that follower's own zone and stop link, and from nothing else.
- Short of a stop, a post leaves the queue just when the job that sends it says that it has been dealt with. That the job runs, and really hands it to the relay, is only tested.
- The count beside the publish button is of the addresses that follow that incident or all of them, once each.

**Of the queries that the page calls** (src/desk.stet, src/status.stet, src/record.stet and share/promises.stet).
- The desk and the status page get each open incident once, with its saved title, latest post, promise and recorded lateness. The soonest promise is first, and in a tie, the lower id. The desk also gets the saved owner, and how many posts the user hasn't read.
- An incident's page gets the incident as it's saved.
- An incident's score compares each promise with the time of the next post, or with the present if there's none yet. Each wait is rounded up to whole minutes, and is never less than what was recorded. Silence never improves the score, and a closed incident's never changes.
- An incident's length is the sum of its gaps, as under Limits, and a closed one's is never less than its minutes late (share/incident.stet).
- A closed incident's row has the title, closing time, length, worst impact and score of its saved posts. The status page leaves one out only for four that closed no earlier, and with no search or filter, the record's count is of all those closed since 1970.
- The headline adds up the score of each incident that's open or was closed in the last 90 days, once. Its percentage is rounded down, and is never 100 if a promise was missed.
- The content of a public query's answer or refusal doesn't depend on the team's names, or on owners, authors, reading, handovers or followers (src/privacy.stet). Nor does it depend on the time, apart from the headline's.

### Where the proofs stop

- They trust Stet's store, its sign-in and the server's clock. They don't say when a job runs.
- They end at what the server saves or returns, and say nothing of a call that panics. They can't tell whether someone who pressed "I've read this" did.
- The score's proof needs each post to answer the promise of the one before it, and that of "No news yet" needs each promise to be a whole minute. That a length covers the minutes late needs both. Both are proved of every change. Data that another release saved is checked for the first when the server starts, and for no other rule in src/rules.stet.
- The privacy proof doesn't cover when answers come. That's only tested, and Limits says what timing can still give away.
- Nor does it cover what a visitor is told on signing in, resetting a password or following. That's only tested, and so is that no query outside its table answers a visitor.

## What's checked at every save, but not proved

- An invitation belongs to whoever last sent it or set its role, and no change leaves one whose sender couldn't send it.

## What's only tested

- That each late minute is recorded within five seconds, through restarts and changes to the clock.
- That the lower id belongs to the older incident.
- The record's order, search and paging, that the status page's four are different and in order, and the marks under the headline.
- That the team is shown the right names, authors and handovers, and that a refusal says why.
- That the team's routes refuse visitors and people who've been disabled, even by an id that they know, and that the managers' routes refuse responders.
- That the reply to signing in or asking for a link doesn't tell a visitor who is on the team, and everything else about accounts and mail.
- That each follower gets just their posts, once and in order, for generated histories of asking, confirming, stopping, outages and restarts, and which posts a confirmation brings.
- What each mail says, the limits on links and requests, and that the form's answer gives away nobody.
- Who is told of a missed promise, when, and only once.
- Which of the relay's refusals skip a mail, how soon the rest are tried again, and that a reminder or mail about a miss is dropped in mid-send. The compiler checks that all such mail goes through src/mailing.stet.
- That 5,000 followers each get a post once, with team mail and links going out meanwhile.
- In the built server, 999 followers with a relay that refuses or holds their mail (test/many_followers.py), and a stop while the relay stalls (test/slow_relay.py). It takes 1,000 requests an hour, so the times for 5,000 were measured by hand.
- Which roles may send which invitations, and that disabling or demoting someone withdraws just those that it should.
- That no generated request makes the server panic.
- That the "No news yet" dialog shows the offer that it sends back, and that the owner's reminder moves to the new promise.
- Every screen: its figures, lists and drawings, and what happens with a stale page, two people at once, a lost reply or a restart.
- That the number and the moments of a visitor's live updates are the same for a member's address and a stranger's, and with 0, 3 or 20 followers.
- That the page keeps the server's time on a device whose clock is wrong, or over a bad connection.
- A history of 1,000 incidents, and a week's worth of "No news yet" on one, in the built server (test/large_history.py).
- That the longest text which a visitor can send to a query doesn't keep the server busy (test/long_requests.py).
- Listing the people while invitations are sent and withdrawn, on several cores (test/busy_managers.py).

## Reading the code

Start with share/incident.stet and share/promises.stet, which both sides use, and then src/state.stet and src/posting.stet. Following by mail starts in src/following.stet and src/delivery.stet. The page starts in site/src/app.stet.

The page uses Stet's look, data_table, dialog, menus, tabs, toasts, tooltips, avatar and icons. It leaves out relative_time, since countdowns have to be exact and follow the server's clock. It leaves out combobox, since a small team fits in a list that shows everyone's load at once, and shortcuts, since a post can't be taken back and shouldn't be one key away.

## Putting it online
Host it apart from the service that it reports on, on a machine whose clock is kept right. Promises go on running late while it's down. Stet's pages are experimental.

For a hosting service, run `stet release --verify --target x86_64-linux-gnu` and then `stet deploy docker`, which adds a Dockerfile and out/backup. Ship everything in out/, and give it these settings. `stet doc DEPLOY BACKUPS` has the rest.
- HOST=0.0.0.0 serves other machines, and PORT is 8080 by default. HOSTS lists the names that people call it by, separated by commas, such as notes.example.com or a router's nas.lan or nas.fritz.box. The server refuses any other, apart from an address or a local name such as localhost.
- STET_BEHIND_PROXY=https says that a proxy in front of it handles TLS. With no proxy, as on a local network, set it to `none`. Passwords and cookies then travel unencrypted.
- DATA is the folder that it saves in, which has to be on a disk that lasts. After the first start, set DATA_THERE=1, so that it won't start empty if that disk is missing. Back it up with `out/backup --from FOLDER --to NEW_FOLDER`, and never with cp.
- ADMIN_EMAIL and ADMIN_PASSWORD add an admin. Use an address that's yours, since its mail can reset the password. If no admin can sign in, a new address adds another.
- SMTP is the mail relay's HOST:PORT, and SMTP_LOGIN is user:password@HOST if it needs a login. MAIL_FROM is the sender's address, and SITE_URL is where a mail's links lead.
