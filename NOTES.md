# Notes

There are no open questions.

Each topic begins with the rules that must always hold. After them come the others that a user would notice, and that neither SPEC.md nor README.md gives.

## Who may see and do what

### Always
- A **visitor** needs no account. They see every incident, every post and the record of promises, and can change nothing but what their own address follows.
- A visitor never learns who is on the team, who wrote or has read a post, who owns an incident, what a handover said, who follows or how many do. That goes for a follower's mail too, and for the number and the moments of a visitor's live updates, within the limit in README.md.
- A **responder** sees authors, owners and handovers, opens incidents, and posts on any open one, whoever owns it. They see how many addresses a post will go to, and never which.
- A **manager** is a responder who can also hand an incident over, name the service, and invite or disable responders.
- An **admin** is a manager who also gives out roles.
- Nobody joins without an invitation whose sender could still send it. An unaccepted one belongs to whoever last sent it or set its role. Disabling them withdraws it at once, and so does a demotion to a role that couldn't send it. Enabling or promoting them revives nothing. README.md has the exception for old invitations.
- Someone who has been disabled is a visitor from then on, even to the incidents that they owned or posted on. A read that they had already begun can still be answered, for a few seconds.

## Names

### Always
- Only a manager or an admin sets someone else's name.
- No name is ever removed, so a withdrawn invitation's stays saved, though it isn't shown and is free for others.
- No change gives someone a name that anyone else under People has, even someone who is invited or disabled. Letter case and spaces at the ends are ignored, and repeated spaces count as one.

### Also
- A rename or an invitation with a taken name is refused with "Someone on the team already has that name.", and nothing is saved or mailed. That includes saving or sending again a name that already clashes.
- An admin who is added at start-up gets the first that's free of "Admin", "Admin 2" and so on.
- The team's history shows people's present names.

## Posts and owners

### Always
- Every post either closes the incident or names a future time for the next one, which is seven days off at most. An incident's first post makes a promise.
- A new post answers the promise that was outstanding, and carries the time at which the server saved it.
- Nothing that has been published is ever edited or removed, and nothing follows an incident's close. A correction is another post, and a relapse is another incident.
- Nobody publishes on an incident until they've read every post that colleagues have made on it, even if it has been handed to them.
- Whoever opens an incident owns it, and answers for its next promise, until a manager hands it to someone else. A handover never moves the promise, and is logged for good, with who handed the incident from whom to whom, and when.
- If the clock is set back, posts carry its new time, their promises count from that, and none is refused for it, apart from these two cases.
  - While the clock is within a minute behind the last save, the store's time stands still. So a post can be dated up to a minute ahead, and a promise that's under a minute off by the clock can be refused as past.
  - Setting it back by over 30 days can sign people out. Their draft stays, and is accepted once they've signed in again.

### Also
- A title has up to 120 characters, and a post or a handover's note up to 2,000.
- A promised time is a whole minute. "In 15 minutes", sent at 9:00:40, promises 9:15.
- Reading means pressing "I've read this" under the new posts. That's remembered for the person, on every device. On a narrow screen, a notice above the form says when there are unread posts, and jumps to them.
- The desk flags an incident whose owner has been disabled.

## No news yet

### Always
- It's signed, scored and mailed like any post, and the rules for posts bind it.
- It promises 15 minutes after the outstanding promise, even after the clock is set back. So it's refused once the update is 15 minutes late or more, since that wait deserves a written post.
- One confirmation publishes once at most, and just what it showed, with that promised time. It publishes nothing if the incident has been closed or has had another post since.

### Also
- Each incident on the desk has the button, for anyone on the team. It posts "We're still working on this, and have nothing new to report yet."
- The button first shows the title, the text, the time and how many addresses will be mailed, with Publish and Cancel. The count stays current, and the rest holds still. Afterwards the responder is still on the desk, and is told that it was published.
- Each refusal is checked at the button and again at Publish. It says why, and links to the incident's form.

## Lateness and the record

### Always
- Lateness that's on the record never shrinks, whatever is posted and whatever the clock does. A late minute is on it once it has been under way for five seconds with the server running, watched or not.
- A promise is late by the greater of its recorded minutes and what the clock gives, wherever it's shown or counted, before and after the next post.
- A promise is judged by its post, never by its mail.
- The figures that visitors see are those of the saved posts, with no incident counted twice.

### Also
- A promise is kept if the next post, even a closing one, comes at or before its time, with no lateness recorded. There's no grace: "By 9:30" means 9:30:00, and a post one second later is a minute late. It counts as missed as soon as its time has passed, whether or not anyone has posted since.
- An early post keeps the outstanding promise and replaces it, even with a later time. Every promise counts, however soon it's replaced, so that speaking early costs nothing.
- In the timeline, a post that missed its promise shows its seconds, and no other time does. Fractions are dropped, so one that's under a second late for 9:15 shows 9:15:00. An incident's length ignores seconds.
- A closed incident is listed with the worst impact that any of its posts gave it while it was open. The closing post gives none.
- Open incidents are listed by their promised times alone, so after the clock is set back, a new promise can be listed above one that's late.
- The marks under the headline are the last 60 promises by the time that was promised, so one that was kept early can have a date that's still to come.
- A search of the record is refused if it's over 1,000 bytes, and so is a filter or a sort.
- The page checks the server's time every minute. It goes by the device's clock until its first answer, and if that clock is changed, it's out by as much until the next.
- On a narrow screen, an open incident's public page shows the promise and the latest post first, and then the score, the follow form and the earlier posts.

## Following

### Always
- Confirmation links aside, an address gets followers' mail only for what it has confirmed and not since stopped. Mail that's already being handed to the relay may arrive.
- A follower is sent every new post that they follow, once, even if they follow it both ways. Each incident's mail reaches the relay in order for each address, within the limits in README.md.
- An address is sent three confirmation links in 24 hours at most. Each works once, within 24 hours. Opening a link does nothing until its button is pressed.
- The form's answer doesn't depend on whose address it's given.
- Every post or late notice has a stop link that can't be guessed, and works until that address stops. Stopping ends all that it follows, its waiting mail and its unused links, but not its mail as a member of the team.

### Also
- The status page offers to follow all incidents, present and future, and an open incident's page offers that one. An address's letter case and the spaces at its ends are ignored.
- The form refuses a bad address, a closed incident, and a site that can't send mail. Refused requests don't count toward the site's 1,000 an hour, and ones that send no link do.
- A link's 24 hours begin when the relay takes it, and it counts toward the three even once it's used or stopped. One that the relay hasn't taken within 24 hours is dropped. If the clock is set back, a link or a request also lapses while it's dated as far ahead as it would last.
- On confirming, a follower gets the latest post of each open incident that they've newly followed, but no late notice that has already gone out. If the one that they asked for has closed, they get its closing post, unless they had already followed it.
- Someone who stops and follows afresh gets a new stop link. Their old one then stops nothing, and says so.

## Mail
These leave out invitations and password resets.

### Always
- A mail is only skipped if the reply's codes say that the address or the mail itself is bad. Otherwise it's tried for as long as it's wanted, and holds up no other address. So a relay that's set up wrongly for a while loses no post.
- A reminder or a handover's mail that's put off arrives within a minute of the relay taking mail again.
- Mail about a missed promise goes once per person and promise, whatever the clock does.
- No reminder or mail about a miss is sent once its promise has been answered, however many tries came before. Only a mail that the relay already has in full may still arrive.

### Also
- An owner is mailed when an incident is handed to them, and once five minutes before each promise, unless that was made with five minutes or less to go.
- Within a minute of a miss, the owner and every manager and admin are mailed a link to the incident on the desk.
- The team's mail goes to those whom it concerns when it's sent. It skips anyone who can't sign in, or who was told as a manager and has been demoted, and an owner's goes to whoever owns the incident by then, who may hear of it twice. None is sent once the incident has closed.
- Five minutes after a promised time, those who follow the incident then are told that we're late, and what time we had promised.
- A post's mail gives the service's name, the title, the stage, the impact while open, the whole text, how the answered promise went, the next promise and a link to the public page. A closing mail adds the score.
- The times in a follower's mail have their date, a 24-hour clock and the zone of the browser that last confirmed, or UTC if that's unknown.
