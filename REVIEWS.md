# Reviews

## 8 January 2027, of 8b06e4c

I ran the built server with a scripted mail relay and Chromium, and used scenes for the clock and lost replies.

- **"No news yet":** a double click, 16 confirmations at once, lost replies, a restart, an ended session and a phone.
- **The form:** drafts through a reload, Back, and a colleague's post or close.
- **Mail:** 19 kinds of refusal, odd titles, addresses and zones, and stopping and following afresh in mid-send.
- **Load:** 3,000 visitors watching, and 40 incidents late at once with 1,000 followers. All were recorded in 1.1 s, and each follower got the right number of mails.
- **Others:** invitations above one's role, start-up admins, ties after the clock is set back, and what a visitor can see on the wire.

### Bugs

Both need only a visitor with a script, who watches the public query `status/time` as a page would:

    POST /_calls/live
    content-type: application/json
    prefer: wait=3
    stet-stamp: STAMP
    stet-queries: %2F_calls%2Fstatus%2Ftime %7B%7D DIGEST

    {}

Begin with `none` and 32 zeros. Each reply has the next STAMP at its start and the next DIGEST after `200`, so ask again at once with those. Left alone, the server replies every two seconds. Below, an *early* reply is one that comes sooner. Nobody else was using the site in these runs.

**1. A visitor can find out whether an address is on the team.**
- Input: while watching, call `reset/send_link` with the address, as "Forgot your password?" does.
- Right answer: the same for every address. NOTES.md says "A visitor never learns who is on the team".
- What it did: three early replies for a member's address, and two for any other. That held for all of 10 members and 10 strangers, in a shuffled order, both with an instant relay and with one that takes 0.3 s. The member does get a reset mail.

**2. A visitor can count the followers.**
- Input: watch while a responder publishes a post, with a relay that takes 0.1 to 0.4 s for a mail.
- Right answer: the same however many follow. NOTES.md says that visitors don't learn "who follows, or how many do".
- What it did: one early reply for the post, and one more for each follower. With 0, 1, 3, 7, 20 and 200 followers, there were 1, 2, 4, 8, 21 and 201.

### For the owner to decide

I saw each of these. They aren't counted as bugs, since README.md, NOTES.md or the ticket allows for them, or they're slight.

- **A wrong relay setting can lose a post's mail for every follower.** "554 5.7.1 Relay access denied" and "553 5.7.1 Sender address rejected", given at the recipient, count as refusals for good. The post was skipped, and didn't come once the relay was mended, though a handover's mail did. README.md says that a refusal of the sender is tried again, which only held when it came at the sender's step.
- **One visitor can stop everyone from following for an hour,** with 1,000 requests for a single address.
- **A responder can take a name that looks just like a colleague's.** Beside "ann", the name was accepted with a zero-width space in it, and with a Cyrillic "а".
- **"No news yet" makes the score cheap to raise.** Twenty in a row added 20 kept promises to the headline, and moved the next update five hours on.
- **"No news yet" can promise a time that's seconds away.** For a promise of 9:15, publishing at 9:29:55 promised 9:30, which was a second miss five seconds later.
- **Lateness is lost if the clock is set back while the server is down.** A promise of 9:15, with the server down until 9:25 and the clock then set to 9:05, counted as kept.
- **Going back to an older copy of the data brings back a follower who had stopped.**
- **The "No news yet" dialog can say "This wasn't published." of a post that was.** That took a lost reply, and pressing Publish again a day later. It goes on to say that the earlier try may have been saved, and nothing is published twice.

## 8 January 2027, of 160142b

The code is the same as above, so I looked where that review didn't, and didn't try its findings again. I ran the built server with a scripted relay and Chromium, and used scenes for the clock and lost replies.

- **Upgrades:** data from three earlier releases (2cc1985, ad6f8c8 and 3283cf0), with a late incident, invitations and a draft in an open page.
- **Stored data:** kills in mid-write, a second server on the same folder, a folder reached through a link, and a log that was damaged, emptied, removed or cut short. No answered post was lost in a kill. A cut log starts without its later posts, and says so in the server's log.
- **Size:** one incident with 2,000 posts of the longest text, long searches of 1,000 incidents, and 5,000 followers. To add those I raised the hourly limit in a copy, and then gave its data to the real server. Publishing took 0.06 s, and three posts reached everyone in order through a kill and a restart, with one repeat.
- **Mail:** the team's mail when the relay puts it off, bad addresses among good ones, wrong settings, and the clock set back during an outage.
- **Accounts:** two admins removing each other at once, disabled invitees, wrong passwords for members and strangers, and signing in over someone else's draft.
- **Pages:** a handover or a draft while colleagues act, the record's search and paging, followers' links, and the nights when the clocks change.

### Bugs

Both need a relay that puts a mail off, as a busy or greylisting one does.

**1. If the relay puts off a reminder just once, it only comes after the promise has been missed.**
- Input: Bo opens an incident that promises 14:06. The relay answers his reminder at 14:01 with "451 4.3.0 Try again later" at the recipient, and takes all mail from 14:01:10 on.
- Right answer: Bo is reminded soon after that, while he can still keep the promise. NOTES.md says that an owner is mailed "five minutes before each promise", and the relay would have taken it for 4 min 50 s of those. A follower's mail that was put off in the same second came at 14:01:30.
- What it did: it didn't try again until 14:06:00. The reminder said "The next update is 1 min late.", and came together with "We've missed a promised update". A handover's mail that was put off at 14:01 also waited until 14:06. The reminder was just as late when the relay answered 421 until 14:03:20.

**2. Followers can be told "We're late" after the update has been published.**
- Input: Pat follows an incident that's five minutes late. The relay answers the late notice's first `RCPT` with 451, and keeps the next one waiting. A responder publishes, and ten seconds later the relay accepts that recipient.
- Right answer: Pat gets only the post. NOTES.md says that mail about a missed promise "is dropped if a post comes before it's sent", and the relay had none of its text when the post came. With the same wait and no 451, it is dropped.
- What it did: Pat got "We're late with the update that we promised…", and then the post. In the same way, the admin got "We've missed a promised update… The next update is 1 min late." ten seconds after that update was out.

### For the owner to decide

I saw each of these too. They're slight, or README.md allows for them.

- **A handover can be refused for a change that the manager already knew of.** Meg has the desk open, and an admin hands an incident to Bo. Ten minutes later she presses "Hand over", reads "Bo has it now" and chooses Cy. She's told "this has changed since you opened it", though it hasn't since she opened the dialog. A second press works. "I've read this" is also refused once if a second unread post has come while the page was open, even ten minutes before.
- **When the clocks go back, the page doesn't say which of the two hours it means.** In London on 31 October 2027, a post at 1:45 AM read "Next update by 1:15 AM". At the second 1:05, a set time of 1:30 was refused as already passed. The countdown was right.
- **A visitor can hold up other people's confirmation links.** After 500 requests for addresses that the relay put off, a real one's link took 77 s. After only 20 that the relay took ten seconds to put off, it took 32 s.
- **40 incidents that are five minutes late at once, with 5,000 followers, use nearly all of a late minute's five seconds.** The last was recorded after 4.4 s. README.md warns of this.
- **Two things run off a phone's screen:** the score's bar on an incident with 45 missed promises, and an incident's page on the desk when an author's name is 100 letters with no space.
