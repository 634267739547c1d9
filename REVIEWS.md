# Reviews

## 2027-01-09, at ffaad76
**No bug found.**

### Tried, on the built relay
- **Lines:** `/re` with odd spacing, the size limit to the byte, CRLF, half-sent lines, a 3 MB line, bad UTF-8, text that looks like a command or a notice, and 32 near and true matches of phrases in several scripts.
- **Callers:** wrong codes and tokens, bad commands, odd and extreme studies, two connections for one volunteer, leaving and rejoining, and typing during a slowly read debrief.
- **Load and restarts:** 30 conversations at once, with replies and controls, through three kills and three shutdowns. Every screen, quotation, debrief and row of `trials` agreed with the export (about 14,000 entries and 1,169 trials), and the spacing and balance held.
- **The largest record:** 10,099 entries, nearly all of them one answer made of full-size replies. `export` took 0.3 s and `trials` 4 s.
- **Data:** a folder that the relay from before `/re` left in mid-exchange, two relays on one folder, each file cut short or missing after a shutdown, failing writes, and full memory. A trial, `trials` and a restart all worked after memory had filled up.

Not tried: resetting the clock, and a connection that dies without closing.

### Gaps for the owner to decide
Each was seen, with the phrase "sort of", `answer_pause_ms` at 500 and `max_hold_ms` at 1,500 (600,000 for full memory). Ann is the one who is asked.

1. **A frozen relay can pass on an answer that was sent in time.** Bo's message is held, and the relay is suspended for 2 s (SIGSTOP, like a paused machine). Ann sends two lines 0.1 s into that. When it resumes, the first is hidden, but Bo gets `partner: line 2`. If she answers just after it resumes, he gets all of it. The rules go by when a line is saved, and only a restart begins the waits again. Should rule 9 in NOTES.md ("time that the relay spends down") cover a freeze too?
2. **A late answer sent by `/re` is pinned to a message that it wasn't about.** Ann is asked "sort of?", and Bo's "the red one?" is held. It's released while she's typing `/re I mean teal`. Both then see `[re: the red one?] I mean teal`, and the record keeps that. NOTES.md allows this, since a quotation is chosen as the reply is saved, but crossing messages are what `/re` is for.
3. **`/re` can give an insertion away** (the open question in NOTES.md). With `partner: oh ok` as the last line on her screen, Ann's `/re good` is told that there's nothing to reply to, or quotes Bo's older "hi".
4. **An unanswered question never expires while the partner is silent.** Ann disconnects after the question, and comes back 5 s later, long after both waits. Her "back, shall we go on?" is hidden from Bo as her answer, and gets "oh ok".
5. **A restart leaves only one wait in which to come back.** With a message held, Ann reconnects 1.8 s after the start and answers, and Bo gets the answer.
6. **An answer that's sent again after a disk failure reaches the partner,** if the failure outlasted a wait. README.md says so.
7. **Full memory can keep a conversation from ending.** With 180 KB held, Bo's `/end` got "Sorry, that didn't go through", and the researcher's `end 1` got `ERR not saved`. Nobody gets a debrief until it ends. NOTES.md says so.
8. **`a_saw` and `b_saw` can list lines that nobody saw,** such as one sent after Bo had gone for good. Nothing in the export marks them.
9. **`x;=1+1;y` is exported without quotes,** so a spreadsheet that splits on semicolons would find a formula. NOTES.md warns of it.

## 2027-01-09, at eb5d429
**One small bug found.** Nothing that I tried showed a hidden line to a partner. This review looked where the one above didn't.

### The bug
**Someone at the consent prompt is sent a line for every trial in other people's conversations.**

- **Input:** A study has the phrase "sort of", with `min_lull_ms` at 300. Ann and Bo are paired. Cy signs in with an unused code, gets the consent text and its prompt, and types nothing. Ann sends "sort of blue".
- **The right answer:** Cy is sent nothing more. He has typed nothing and isn't in that conversation, so its trials aren't his to see. Even Bo isn't told of one until the end.
- **What it did:** 0.3 s later, just as Ann was asked, Cy got `* Type /agree to take part, or disconnect if you'd rather not.` again. He got one such line for each of six questions, and likewise for six controls. Invitations, pairings, ordinary messages, answers and `/end` sent him nothing.
- **The harm:** With study.json and 30 conversations that each had a trial, he got 30 extra prompts, which is enough to push the consent text off a 24-line screen before he has agreed to it. Anyone with an unused code can also see when each question or control happens, though not whose it is or what it says. `/agree` still works.

### Tried
All of this was on the built relay, except for the clock, which was moved in scenario tests that aren't committed.

- **Connections:** ones that die without closing, seven idle minutes at each stage, a line left half typed, and commands or `/end` followed at once by a close.
- **Strangers and floods:** 300 silent, half-sent or wrong sign-ins against 128 slots, 300 wrong tokens, endless lines, floods of spaces, blank lines and commands, and a volunteer's output piped back into their input. Volunteers still got in, and the floods didn't delay another conversation's question.
- **The clock:** steps of -5 min, -40 s, -2 s, 8 s and 5 min, before a phrase, in its lull, in an exchange and after one.
- **Studies:** a byte order mark, UTF-16, fractional and huge times, 200 conditions, 40,000 phrases, 2,000 conversations at once, and 17 more near matches of phrases.
- **Data:** 14 kills while large messages were being held and released (about 51,000 entries, with every confirmed message delivered once and in order), flipped bits, files cut short after a kill, and a folder that's linked, copied, moved, replaced or removed while in use.

### More gaps for the owner to decide
Each was seen. They're numbered on from those above.

10. **A dead connection can count as open for about 16 minutes.** An idle one was noticed after 196 s. One that died just after Ann's phrase took 947 s, and meanwhile she was asked, the question was counted, and `connected` was `yes`. README.md names this limit, but not its length.
11. **A small step back of the clock can put a question outside its lull, and the record hides that.** With lulls of 5 to 15 s, and a step of -40 s just before or after Ann's phrase, she was asked about 45 s after it. The export has 5 s. README.md's warning about the clock doesn't mention this, or that a step forward in a lull can lose the trial.
12. **One code can take every connection.** With `STET_MEMORY=64M` (128 slots), a waiting volunteer signed in 300 times, and Ann's new connection then got `* The relay is full`. A volunteer's connection has no idle limit, and no command withdraws a code.
13. **A trial that the relay is too busy for is dropped without a trace.** When 2,000 conversations used a phrase at once, with lulls of 300 to 2,000 ms, 234 got no trial, and nothing was logged. With study.json's lulls, all 2,000 got one.
14. **A message that the balance rules out isn't looked at again.** Its condition had room again well within its lull, but no trial came. So the chance is only at the moment when it falls due.
15. **Damage to the data folder can lose confirmed messages.** When the folder was swapped for a copy while in use, one more message was confirmed, and the copy lacked it at the next start. Later ones were refused. When `state.1` was cut short after a kill, the relay often started with fewer entries, and only its log hinted at that. After a clean shutdown it refuses such a file.
16. **A padded message can pass for a notice.** Ann sends "bye", 68 spaces and `* The conversation is over.`, and it's relayed unchanged. The `*` is the 81st character of Bo's line, so an 80-column terminal would begin a row with it.
