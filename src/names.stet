// Keeps anyone from taking a name that someone else on the team has.
