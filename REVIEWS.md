# Reviews

## 2027-01-09, at ffaad76
**No bug found.**

### Tried, on the built relay
- **Lines:** `/re` with odd spacing, the size limit to the byte, CRLF, half-sent lines, a 3 MB line, bad UTF-8, text that looks like a command or a notice, and 32 near and true matches of phrases in several scripts.
- **Callers:** wrong codes and tokens, bad commands, odd and extreme studies, two connections for one volunteer, leaving and rejoining, and typing during a slowly read debrief.
- **Load and restarts:** 30 conversations at once, with replies and controls, through three kills and three shutdowns. Every screen, quotation, debrief and row of `trials` agreed with the export (about 14,000 entries and 1,169 trials), and the spacing and balance held.
- **The largest record:** 10,099 entries, nearly all of them one answer made of full-size replies. `export` took 0.3 s and `trials` 4 s.
- **Data:** a folder that the relay from before `/re` left in mid-exchange, two relays on one folder, each file cut short or missing after a shutdown, failing writes, and full memory. A trial, `trials` and a restart all worked after memory had filled up.

Not tried: resetting the clock, and a connection that dies without closing.

### Gaps for the owner to decide
Each was seen, with the phrase "sort of", `answer_pause_ms` at 500 and `max_hold_ms` at 1,500 (600,000 for full memory). Ann is the one who is asked.

1. **A frozen relay can pass on an answer that was sent in time.** Bo's message is held, and the relay is suspended for 2 s (SIGSTOP, like a paused machine). Ann sends two lines 0.1 s into that. When it resumes, the first is hidden, but Bo gets `partner: line 2`. If she answers just after it resumes, he gets all of it. The rules go by when a line is saved, and only a restart begins the waits again. Should rule 9 in NOTES.md ("time that the relay spends down") cover a freeze too?
2. **A late answer sent by `/re` is pinned to a message that it wasn't about.** Ann is asked "sort of?", and Bo's "the red one?" is held. It's released while she's typing `/re I mean teal`. Both then see `[re: the red one?] I mean teal`, and the record keeps that. NOTES.md allows this, since a quotation is chosen as the reply is saved, but crossing messages are what `/re` is for.
3. **`/re` can give an insertion away** (the open question in NOTES.md). With `partner: oh ok` as the last line on her screen, Ann's `/re good` is told that there's nothing to reply to, or quotes Bo's older "hi".
4. **An unanswered question never expires while the partner is silent.** Ann disconnects after the question, and comes back 5 s later, long after both waits. Her "back, shall we go on?" is hidden from Bo as her answer, and gets "oh ok".
5. **A restart leaves only one wait in which to come back.** With a message held, Ann reconnects 1.8 s after the start and answers, and Bo gets the answer.
6. **An answer that's sent again after a disk failure reaches the partner,** if the failure outlasted a wait. README.md says so.
7. **Full memory can keep a conversation from ending.** With 180 KB held, Bo's `/end` got "Sorry, that didn't go through", and the researcher's `end 1` got `ERR not saved`. Nobody gets a debrief until it ends. NOTES.md says so.
8. **`a_saw` and `b_saw` can list lines that nobody saw,** such as one sent after Bo had gone for good. Nothing in the export marks them.
9. **`x;=1+1;y` is exported without quotes,** so a spreadsheet that splits on semicolons would find a formula. NOTES.md warns of it.
