# Reviews

## 8 January 2027, of 8b06e4c

I ran the built server with a scripted mail relay and Chromium, and used scenes for the clock and lost replies.

- **"No news yet":** a double click, 16 confirmations at once, lost replies, a restart, an ended session and a phone.
- **The form:** drafts through a reload, Back, and a colleague's post or close.
- **Mail:** 19 kinds of refusal, odd titles, addresses and zones, and stopping and following afresh in mid-send.
- **Load:** 3,000 visitors watching, and 40 incidents late at once with 1,000 followers. All were recorded in 1.1 s, and each follower got the right number of mails.
- **Others:** invitations above one's role, start-up admins, ties after the clock is set back, and what a visitor can see on the wire.

### Bugs

Both need only a visitor with a script, who watches the public query `status/time` as a page would:

    POST /_calls/live
    content-type: application/json
    prefer: wait=3
    stet-stamp: STAMP
    stet-queries: %2F_calls%2Fstatus%2Ftime %7B%7D DIGEST

    {}

Begin with `none` and 32 zeros. Each reply has the next STAMP at its start and the next DIGEST after `200`, so ask again at once with those. Left alone, the server replies every two seconds. Below, an *early* reply is one that comes sooner. Nobody else was using the site in these runs.

**1. A visitor can find out whether an address is on the team.**
- Input: while watching, call `reset/send_link` with the address, as "Forgot your password?" does.
- Right answer: the same for every address. NOTES.md says "A visitor never learns who is on the team".
- What it did: three early replies for a member's address, and two for any other. That held for all of 10 members and 10 strangers, in a shuffled order, both with an instant relay and with one that takes 0.3 s. The member does get a reset mail.

**2. A visitor can count the followers.**
- Input: watch while a responder publishes a post, with a relay that takes 0.1 to 0.4 s for a mail.
- Right answer: the same however many follow. NOTES.md says that visitors don't learn "who follows, or how many do".
- What it did: one early reply for the post, and one more for each follower. With 0, 1, 3, 7, 20 and 200 followers, there were 1, 2, 4, 8, 21 and 201.

### For the owner to decide

I saw each of these. They aren't counted as bugs, since README.md, NOTES.md or the ticket allows for them, or they're slight.

- **A wrong relay setting can lose a post's mail for every follower.** "554 5.7.1 Relay access denied" and "553 5.7.1 Sender address rejected", given at the recipient, count as refusals for good. The post was skipped, and didn't come once the relay was mended, though a handover's mail did. README.md says that a refusal of the sender is tried again, which only held when it came at the sender's step.
- **One visitor can stop everyone from following for an hour,** with 1,000 requests for a single address.
- **A responder can take a name that looks just like a colleague's.** Beside "ann", the name was accepted with a zero-width space in it, and with a Cyrillic "а".
- **"No news yet" makes the score cheap to raise.** Twenty in a row added 20 kept promises to the headline, and moved the next update five hours on.
- **"No news yet" can promise a time that's seconds away.** For a promise of 9:15, publishing at 9:29:55 promised 9:30, which was a second miss five seconds later.
- **Lateness is lost if the clock is set back while the server is down.** A promise of 9:15, with the server down until 9:25 and the clock then set to 9:05, counted as kept.
- **Going back to an older copy of the data brings back a follower who had stopped.**
- **The "No news yet" dialog can say "This wasn't published." of a post that was.** That took a lost reply, and pressing Publish again a day later. It goes on to say that the earlier try may have been saved, and nothing is published twice.
