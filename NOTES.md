# Notes

## Open questions
Each says what the app does until the owner decides otherwise.

- **Is it acceptable that a private save can delay a visitor's live update by up to a quarter of a second?** It does, when a post or a late minute comes just after that save, and README.md says what that gives away. The pause is in Stet's live updates, and has no setting. To end it, visitors would need a feed of the app's own, or pages that poll.

## Rules that always hold

### Who may see and do what
- A **visitor** needs no account. They see every incident, every post and the record of promises, and can change nothing but what their own address follows.
- A visitor never learns who is on the team, who wrote or has read a post, who owns an incident, or what a handover said. Nor do they learn who follows, or how many do. That goes for a follower's mail too.
- A visitor's live updates tell them only what's public. Neither their number nor their moments depend on anything else, within the limit in README.md.
- The team sees how many addresses a post will go to, and never which.
- A **responder** sees authors, owners and handovers, opens incidents, and posts on any open one, whoever owns it. The owner is who answers for the next promise.
- A **manager** is a responder who can also hand an incident over, name the service, and invite or disable responders.
- An **admin** is a manager who also gives out roles. Nobody joins without an invitation.
- Nobody joins by an invitation whose sender has since lost the right to send it. An unaccepted invitation belongs to whoever last sent it or set its role. Disabling them withdraws it at once, and so does a demotion to a role that couldn't send it. Enabling or promoting them revives nothing. README.md has the exception for old invitations.
- Someone who has been disabled is a visitor from then on, even to the incidents that they owned or posted on. A read that they had already begun can still be answered, for a few seconds.
- Only a manager or an admin sets someone else's name. No name is ever removed, so a withdrawn invitation's stays saved, though it isn't shown and is free for others.
- No change gives someone a name that anyone else under People has, even someone who is invited or disabled. Letter case and spaces at the ends are ignored, and repeated spaces count as one.

### Promises
- Every post either closes the incident or names a future time for the next one, which is seven days off at most.
- An incident's first post makes a promise, and nothing follows the post that closes it.
- A new post answers the promise that was outstanding, and carries the time at which the server saved it.
- Lateness that's on the record never shrinks, whatever is posted and whatever the clock does. A late minute is on it once it has been under way for five seconds with the server running, watched or not.
- A promise is late by the greater of its recorded minutes and what the clock gives, wherever it's shown or counted, before and after the next post.
- If the clock is set back, posts carry its new time, their promises count from that, and none is refused for it, apart from these two cases.
  - While the clock is within a minute behind the last save, the store's time stands still. So a post can be dated up to a minute ahead, and a promise that's under a minute off by the clock can be refused as past.
  - Setting it back by over 30 days can sign people out. Their draft stays, and is accepted once they've signed in again.
- A promise is judged by its post, never by its mail.
- Nothing that has been published is ever edited or removed, and no incident is reopened. A correction is another post, and a relapse is another incident.
- Nobody publishes on an incident until they've read every post that colleagues have made on it.
- Whoever opens an incident owns it, until a manager hands it to someone else. A handover never moves the promise.
- Each handover is logged for good, with who handed the incident from whom to whom, and when.
- The figures that visitors see are those of the saved posts, with no incident counted twice.

### No news yet
- It's a post like one that was written by hand: signed, scored and mailed in the same way, and bound by every rule above.
- What's published is just what its confirmation showed, with that promised time. One confirmation publishes once at most.
- Nothing is published if the incident has been closed or has had another post since the confirmation was shown.
- It's refused once the update is 15 minutes late or more, since that wait deserves a written post.
- It's refused while there's a post that the responder hasn't read.
- It keeps its beat after the clock is set back, and promises 15 minutes after the outstanding promise even then.

### Following by mail
- Confirmation links aside, an address gets followers' mail only for what it has confirmed and not since stopped. Mail that's already being handed to the relay may arrive.
- A follower is sent every new post that they follow, once, even if they follow it both ways. Each incident's mail reaches the relay in order for each address, within the limits in README.md.
- An address is sent three confirmation links in 24 hours at most. Each works once, within 24 hours. Opening a link does nothing until its button is pressed.
- The form's answer doesn't depend on whose address it's given.
- Every post or late notice has a stop link that can't be guessed, and works until that address stops. Stopping ends all that it follows, its waiting mail and its unused links, and leaves its team mail alone.

### Mail
These leave out invitations and password resets.
- A mail is only skipped if the reply's codes say that the address or the mail itself is bad. Otherwise it's tried for as long as it's wanted, and holds up no other address. So a relay that's set up wrongly for a while loses no post.
- A reminder or a handover's mail that's put off arrives within a minute of the relay taking mail again.
- Mail about a missed promise goes once per person and promise, whatever the clock does.
- No reminder or mail about a miss is sent once its promise has been answered, however many tries came before. Only a mail that the relay already has in full may still arrive.

## Other rules that a user would notice
- A title has up to 120 characters, and a post or a handover's note up to 2,000.
- Each incident on the desk has a "No news yet" button, for anyone on the team. It posts "We're still working on this, and have nothing new to report yet.", with the latest post's stage and impact, and promises 15 minutes after the outstanding promise.
- That button first shows the title, the text, the time and how many addresses will be mailed, with Publish and Cancel. The count stays current, and the rest holds still. Afterwards the responder is still on the desk, and is told that it was published.
- It's also refused if its time is over seven days off by the server's clock, like a set time on the form. Each refusal is checked at the button and again at Publish. It says why, and links to the incident's form.
- A rename or an invitation with a taken name is refused with "Someone on the team already has that name.", and nothing is saved or mailed. An admin who is added at start-up gets the first that's free of "Admin", "Admin 2" and so on.
- Names that already clash stay until they're changed. Saving such a name again, or sending its invitation again under it, is refused like any other.
- The team's history shows people's present names.
- A search of the record is refused if it's over 1,000 bytes, and so is a filter or a sort.
- An early post keeps the outstanding promise and replaces it, even with a later time. Every promise counts, however soon it's replaced, so that speaking early costs nothing.
- A promise is kept if the next post, even a closing one, comes at or before its time, with no lateness recorded. There's no grace: "By 9:30" means 9:30:00, and a post one second later is a minute late.
- A promise counts as missed as soon as its time has passed, whether or not anyone has posted since.
- Each missed promise's wait is rounded up to a whole minute, and an incident's minutes are the sum of those.
- In the timeline, a post that missed its promise shows its seconds, and no other time does. Fractions are dropped, so one that's under a second late for 9:15 shows 9:15:00.
- A promised time is a whole minute. "In 15 minutes", sent at 9:00:40, promises 9:15.
- An incident's length, wherever it's shown or sorted, is the sum of the gaps between its posts, ignoring seconds. README.md says where a gap ends.
- A closed incident is listed with the worst impact that any of its posts gave it while it was open. The closing post gives none.
- Open incidents are listed by the promise that falls due soonest, for visitors too. In a tie, the older incident is first. So after the clock is set back, a new promise can be listed above one that's late.
- Only an open incident can be handed over, and only to someone who has joined and isn't disabled. Its new owner still has to read it before posting.
- Reading means pressing "I've read this" under the new posts. That's remembered for the person, on every device.
- The headline figures cover all the promises of incidents that are open, or were closed in the last 90 days. The percentage is rounded down.
- The marks under the headline are the last 60 promises by the time that was promised, so one that was kept early can have a date that's still to come.
- The page checks the server's time every minute. It goes by the device's clock until its first answer, and if that clock is changed, it's out by as much until the next.
- An owner is mailed when an incident is handed to them, and once five minutes before each promise, unless that was made with five minutes or less to go. A disabled owner isn't mailed, and the desk flags their incidents. Mail that's held up goes to whoever owns the incident by then, so they may hear of it twice.
- Within a minute of a miss, the owner and every manager and admin who can sign in are mailed a link to the incident on the desk. If that's held up, it skips anyone who has since been disabled or demoted, and a responder's goes to whoever owns the incident by then.
- Five minutes after a promised time, those who follow the incident then are told that we're late, and what time we had promised.
- Someone who confirms after a late notice has gone out doesn't get that notice. They get the latest post, which names the time that has passed, and the notices of later promises.
- The status page offers to follow all incidents, present and future, and an open incident's page offers that one. An address's letter case and the spaces at its ends are ignored.
- The form refuses a bad address, a closed incident, a site that can't send mail, and any request once the site has accepted 1,000 in the last hour. Refused requests don't count toward those, and ones that send no link do.
- A link's 24 hours begin when the relay takes it, and it counts toward the three even once it's used or stopped. One that the relay hasn't taken within 24 hours is dropped. If the clock is set back, a link or a request also lapses while it's dated as far ahead as it would last.
- On confirming, a follower gets the latest post of each open incident that they've newly followed. If the one that they asked for has closed, they get its closing post, unless they had already followed it.
- A post's mail gives the service's name, the title, the stage, the impact while open, the whole text, how the answered promise went, the next promise and a link to the public page. A closing mail adds the score.
- A mail's times have their date, a 24-hour clock and the zone of the browser that last confirmed, or UTC if that's unknown.
- Someone who stops and follows afresh gets a new stop link. Their old one then stops nothing, and says so.
- On a narrow screen, a notice above the form says when there are unread posts, and jumps to them.
- On a narrow screen, an open incident's public page shows the promise and the latest post first, and then the score, the follow form and the earlier posts.
