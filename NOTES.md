# Notes

## Open questions
The brief doesn't settle these. Each says what the app does until the owner decides otherwise.

- **Is there any grace?** No. "By 9:30" means 9:30:00, and a post one second later is a minute late.
- **May only an incident's owner post on it?** No, any responder may, since the brief has colleagues posting over each other. The owner is who answers for the next promise.
- **Can a closed incident be reopened, or a typo be corrected?** No. A correction is another post, and a relapse is another incident.
- **How far off may a promise be?** Seven days, so that a mistyped date can't make an incident look on time for a year.
- **Should visitors see who is responding?** They don't. The service speaks with one voice.

## Rules that always hold

### Who may see and do what
- A **visitor** needs no account. They see every incident, every post and the record of promises, and can change nothing.
- A visitor never learns who is on the team, who wrote or has read a post, who owns an incident, or what a handover said.
- A **responder** sees authors, owners and handovers, opens incidents, and posts on any open one.
- A **manager** is a responder who can also hand an incident over, name the service, and invite or disable responders.
- An **admin** is a manager who also gives out roles. Nobody joins without an invitation.
- Someone who has been disabled is a visitor from then on, even to the incidents that they owned or posted on.
- Only a manager or an admin sets someone else's name. No name is ever removed, so a withdrawn invitation's stays saved, though it isn't shown.

### Promises
- Every post either closes the incident or names a future time for the next one.
- An incident's first post makes a promise, and nothing follows the post that closes it.
- A new post answers the promise that was outstanding, and carries the time at which the server saved it.
- A new post never erases lateness that has been run up.
- Nothing that has been published is ever edited or removed.
- Nobody publishes on an incident until they've read every post that colleagues have made on it.
- Whoever opens an incident owns it, until a manager hands it to someone else. A handover never moves the promise.
- Each handover is logged for good, with who handed the incident from whom to whom, and when.
- The figures that visitors see are those of the saved posts, with no incident counted twice.

## Other rules that a user would notice
- A title has up to 120 characters, and a post or a handover's note up to 2,000.
- A search of the record is refused if it's over 1,000 bytes, and so is a filter or a sort.
- An early post keeps the outstanding promise and replaces it, even with a later time.
- A promise is kept if the next post, even a closing one, comes at or before its time.
- A promise counts as missed as soon as its time has passed, whether or not anyone has posted since.
- Each missed promise's wait is rounded up to a whole minute, and an incident's minutes are the sum of those.
- A promised time is a whole minute. "In 15 minutes", sent at 9:00:40, promises 9:15.
- A closed incident is listed with the worst impact that any of its posts gave it while it was open. The closing post gives none.
- Open incidents are listed by the promise that falls due soonest, for visitors too. In a tie, the older incident is first.
- Only an open incident can be handed over, and only to someone who has joined and isn't disabled. Its new owner still has to read it before posting.
- Reading means pressing "I've read this" under the new posts. That's remembered for the person, on every device.
- The headline figures cover all the promises of incidents that are open, or were closed in the last 90 days. The percentage is rounded down.
- An owner is mailed when an incident is handed to them, and once five minutes before each promise, unless that was made with five minutes or less to go. A disabled owner isn't mailed, and the desk flags their incidents.
