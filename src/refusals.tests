// mailing.tests has a relay give real replies, and so would notice a change in this wording.
test remedy_for {
  "the mail was refused (550 5.1.1 at recipients)", true      => :skip
  "the mail was refused (552 5.3.4 at end_of_data)", false    => :skip
  "the mail was refused (550 at recipients)", true            => :retry_alone
  "the mail was put off (451 4.3.0 at recipients)", false     => :retry_alone
  "the mail was refused (550 5.1.1 at sender)", true          => :retry_alone
  "the relay is down (at connect: connection refused)", false => :retry_with_queue
  "it timed out", false                                       => :retry_with_queue
}
