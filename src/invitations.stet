// Whom each unaccepted invitation belongs to, so that it can't outlast their right to send it.
