# Notes

## Rules that must always hold
A *trial* is a question or a control.

1. Nobody's conversation is altered unless they agreed to that first. Once I've left, I'm not paired unless I agree again.
2. While we talk, my partner never sees a question that was put to me in their name, or my answer to it, even as a quotation.
3. Everything else that I send reaches my partner once and in order, even if it's held for a while. My own words are never changed, even by quoting.
4. A trial comes only in a lull, straight after a message of mine that has one of its condition's phrases in my own words, and not just in a quotation. I get none, and none is counted for me, while I have no connection.
5. Two trials in a conversation, of either kind, are never closer together than the study allows.
6. No condition, control or not, gets further ahead of another than the study allows.
7. My exchange lasts until my answer has paused, a held message has waited its time, 100 are held, or the conversation ends. Time that the relay spends down, or frozen for 2 s or more, never ends it. I get an acknowledgement only as it ends, and only if I answered.
8. A control is never shown to either of us, and never holds or hides a message.
9. At the end, we can both see exactly what was changed.
10. The researcher's record shows what each of us really saw. Every trial is in `trials` exactly once, with what was really said in it and nothing from another exchange.
11. However often I sign in, I keep at most four connections, and my newest is one of them.
12. Until I'm paired, nothing in other people's conversations sends me a line.

## Other rules that a user would notice
- A question and its acknowledgement are one insertion, so the spacing counts from the question.
- Nothing is erased, even for a volunteer who has left.
- A volunteer is in one conversation only, since the debrief tells them what to look for.
- A message with a control character (even a tab), or a mark that changes the direction of text, is refused with a notice. A blank line is ignored.
- A reply's quotation is chosen as the reply is saved, so it can be of a message that arrived while the reply was being typed. A reply that's held keeps its quotation.
- Any white space may come before `/re`, as before `/end`, and it doesn't count toward the 2,000 bytes. Only a plain space separates `/re` from its text.
- A `/re` line that's itself over 2,000 bytes is refused as too long, even if it's blank or there's nothing to quote. Text that isn't plain is refused as that, even if there's nothing to quote.
- Nobody is told when their partner disconnects. Messages wait for the partner's return, and either volunteer can still type `/end`.
- A line that the relay has already read from a connection still counts if that connection is then replaced, though it comes back only on the others.
- `/agree` does nothing on a connection that was open when its volunteer left. They have to sign in again.
- If the relay is late with a trial, the volunteer has to have been connected ever since it fell due, so one that fell due while the relay was down is passed over.
- A message that was held never gets a trial, and doesn't count toward `min_gap_messages`.
- If a message fits several conditions, the one with the fewest trials in the study is used, then the fewest in that conversation, and then one at random. Its first listed phrase that fits is the one that's quoted.
- Punctuation, symbols and emoji break a phrase, but an apostrophe or a hyphen between letters is part of its word, however it's typed (´ and \` count as apostrophes). Characters that can't be seen are ignored, except that a zero-width space is a space. In Chinese, Japanese, Thai, Lao, Khmer and Burmese, a phrase matches anywhere.
- Case is matched without knowing the language. So İ and I both match i, and a Turkish phrase with ı should also be listed as it's written with a capital I.
- A condition's questions take turns within a conversation, starting from the first. So short conversations use the first most, and only the conditions are balanced. A question counts toward the balance once it's inserted, even if it's never answered.
- With `answer_pause_ms` at 0, an answer is one line. With `max_hold_ms` at 0, the partner's first message ends the exchange.
- If the relay is late in ending an exchange, a message from the partner ends it and is passed straight on, though a very slow disk can have it held for one more save. One from the asked volunteer is still part of their answer.
- In `trials`, one message can be both a trial's `next` and the following trial's `trigger`. An `answer` of several lines is always in quotes.
