# The Question Nobody Asked

A chat relay for studying how people explain themselves. It pairs volunteers who have agreed to altered messages, and watches for the researcher's phrases. At a lull it sends a short question that seems to come from the partner, hides the answer, and holds the partner's messages until the exchange ends. At the end, and never before, both volunteers see every change, and the researcher gets both views aligned. A study can also have controls, which mark comparable moments at which nothing was asked. A *trial* is a question or a control.

    Ann sees                        Bo sees
    you: it's sort of blue          partner: it's sort of blue
    partner: sort of?
                                    you: got it
    you: more like teal
    partner: oh ok
    partner: got it

## Running it
    stet build
    export TOKEN=$(openssl rand -hex 16)
    RESEARCHERS=lena:$TOKEN tmp/main --listen 127.0.0.1:7000 --study study.json &

Everyone connects with a line client, such as `nc 127.0.0.1 7000`. Lines are UTF-8 and aren't encrypted, so put TLS or an SSH tunnel in front of anything but a trusted network. Everything is saved in the folder that DATA names, or else in data/, and conversations carry on after a restart. A folder from before `/re` was added still opens, but copy it first if you may want to go back, since the older relay refuses it afterward.

**Don't reset the machine's clock during a conversation,** since the relay follows it. After a step back, an open exchange can last that much longer, hiding real messages, and a delay can be reported as negative. After a step forward, trials can be closer together than the study allows. A step of under 1.5 s can end an exchange early, and a larger one counts as a freeze.

**A volunteer** types their code, reads the consent text and types `/agree`. Once they're paired, each line is a message, which comes back after `you: ` when it has been saved. `/re` and a line quotes their partner's latest message, as described under Replies. `/end` ends the conversation for both and shows the debrief. The same code reconnects, or shows the debrief again. Lines that begin with `*` are from the relay.

A volunteer has at most four connections. A fifth sign-in works as usual, and their oldest is told that they've signed in elsewhere, and is closed at once. One that's too far behind to take the notice is closed without it. That isn't leaving or being away. Researchers have no such limit.

`/end` while waiting for a partner records that they've left, and closes all of their connections. If they sign in again they get the consent text, and only `/agree` makes them `waiting`, though `agreed_at` keeps its first time. If they were paired just before their `/end`, it ends that conversation. At the consent prompt, `/end` only disconnects.

**A researcher** types `researcher TOKEN`, and then commands. A reply is `OK …` or `ERR reason`, and a table is `OK n` and then n lines of CSV.

| Command | Reply |
|-|-|
| `invite` | A new volunteer's number, and the code to give them, which is shown only once |
| `volunteers` | A table of who is invited, waiting, left, talking or finished. Its last column, `connected`, is `yes` or `no`, so look there before you pair |
| `pair 1 2` | The number of a new conversation, in which volunteer 1 is side a and 2 is side b. It's `ERR volunteer left` if either has left, but one who has merely disconnected can be paired |
| `end 1` | Ends conversation 1 |
| `balance` | A table of how many trials each condition has had. Its column `questions` counts controls too |
| `export 1` | A table of conversation 1's events, with the line that each side saw in `a_saw` and `b_saw` |
| `trials` | A table with a row for each trial in the study, by conversation and then by entry |
| `trials 1` | The same, for conversation 1 alone |

To save an export, or the table of trials, from bash:

    { printf 'researcher %s\nexport 1\n' $TOKEN >&0; read; read; read _ n; head -n "$n"; } <>/dev/tcp/127.0.0.1/7000 >conversation-1.csv
    { printf 'researcher %s\ntrials\n' $TOKEN >&0; read; read; read _ n; head -n "$n"; } <>/dev/tcp/127.0.0.1/7000 >trials.csv

## Replies
If Ann's latest message to Bo is "is it round?" and he types `/re yes`, both of them see `[re: is it round?] yes`.

- The quotation is the whole message if it has at most 40 characters (code points), and otherwise the first 40 and `...`. If that message was itself a reply, only its own text is quoted.
- The text is everything after `/re` and one space, unchanged. Spaces before `/re` are ignored. `/red`, `/Re yes` and a line that's typed as `[re: x] y` are ordinary messages.
- A reply is refused with a notice if its text is missing or blank, if there's nothing to quote, or if it's over 2,000 bytes with its quotation.
- Only the text is searched for the study's phrases.

In every other way a reply is one message like any other, which can be held or be an answer. The debrief, the export and `trials` give it as it was on the screen, and a quotation isn't a change.

**An inserted line is never quoted to the partner.** While a volunteer is being asked, `/re` quotes the question, and the reply is hidden as part of their answer. Once the exchange has ended, it passes over the question and the acknowledgement, and quotes the latest message that the partner really sent. If there's none, there's nothing to reply to. A volunteer could notice either of those.

## The study
[study.json](study.json) is a sample. Once anyone has been invited, a different study needs a new data folder. So keep a copy of the study with its folder, even if it's the sample, which can change.

| Field | Meaning |
|-|-|
| `consent` | The lines that a volunteer reads before agreeing |
| `conditions` | Each has a `name`, `phrases` and `questions`. Phrases match whole words in any case. Questions take turns, and `{phrase}` in one is the phrase as the study spells it. One with `"control": true` has no questions |
| `max_lead` | How many more trials one condition may have had than another, over the whole study (1 by default). So a condition whose phrases are rare holds the others back |
| `acknowledgement` | An optional line that's sent in the partner's name after an answer. It can't have `{` or `}`, unless someone has already been invited under this study |
| `pace.min_lull_ms`, `max_lull_ms` | A trial is about the conversation's latest message, and comes when the silence after it is in this range, which has to be at least 100 ms wide |
| `pace.min_gap_ms` | The least time between two trials in a conversation, whoever they go to |
| `pace.min_gap_messages` | The fewest messages from a control, or the end of an exchange, to the next trial, counting the one with the phrase |
| `pace.answer_pause_ms` | An exchange ends once the asked volunteer has answered and then been silent for this long |
| `pace.max_hold_ms` | It also ends once a message has been held for this long. Until one of those happens, the question stays open |

**An answer is recognized by time alone:** it's whatever the asked volunteer sends until the exchange ends. That has two costs. A late answer reaches the partner, who never asked the question. And a line that was already being typed when the question came is hidden, though it isn't an answer. Set `answer_pause_ms` longer than a line takes to type, or an answer's second line will be late.

After a restart, both of an exchange's waits count from no earlier than the start, so that the asked volunteer can come back and answer. After a freeze, as when the relay is suspended or its machine sleeps, they count from no earlier than its end. A freeze of 1.5 s or more always counts, and one of about a second may. Being idle isn't a freeze. `held_ms` and the debrief's delay still count from when the message was sent.

**Time in which the relay can't save doesn't count as an outage,** so the waits don't begin again after it. While the disk is failing, an answer is refused with a notice. If that outlasts one of the waits, the exchange ends once the disk works, and an answer that's sent again then reaches the partner.

## Controls
In this study, "sort of" is questioned about half of the time, and otherwise only recorded:

    {
      "consent": ["The relay may add questions, hide replies and delay messages."],
      "conditions": [
        {"name": "hedge", "phrases": ["sort of"], "questions": ["{phrase}?"]},
        {"name": "quiet", "phrases": ["sort of"], "control": true}
      ],
      "acknowledgement": "oh ok",
      "pace": {
        "min_lull_ms": 3000, "max_lull_ms": 10000, "answer_pause_ms": 10000,
        "max_hold_ms": 45000, "min_gap_ms": 60000, "min_gap_messages": 4
      }
    }

A control is chosen exactly as a question would be. It counts in `balance` and against `max_lead`, both gaps start again from it, and its message gets no other trial. But nothing is sent, held or hidden, and neither screen nor debrief shows it. The export has it as the event `control`, with its condition and phrase.

A control's `questions` is left out or empty, and any other condition needs at least one. A pilot study may be all controls.

## The table of trials
`trials` works while people talk, and shows the study at one moment.

| Column | Meaning |
|-|-|
| `conversation`, `entry`, `time`, `condition`, `phrase` | As in the export's row for the question or control |
| `trigger`, `volunteer` | The message with the phrase, and its author's number |
| `outcome` | `control` for a control. A question is `open` while its exchange lasts. However that ends, it's then `answered` if a line was captured, and otherwise `unanswered` |
| `question` | The question as it was sent |
| `latency_ms` | From the question to the answer's first line |
| `answer`, `answer_lines` | Every captured line, in order, with a tab between lines, and how many there are |
| `held_lines` | How many of the partner's messages were held in that exchange |
| `next`, `next_ms` | The volunteer's first message after the trial that isn't an answer, if it comes before the conversation's next trial, and the time from the trial to it. This shows what people add unprompted, and answers that came too late |

Each line of text is as on that volunteer's screen, with its `you: ` or `partner: `. Durations are differences between the export's times, outages included. Where there's nothing to give, a count is 0 and any other cell is empty.

## When someone is away
A trial goes only to a volunteer who has a connection open. If they have none when it falls due, that message is passed over, even if they return within the lull. Nothing is recorded or counted for it, and it doesn't start a new gap. Whether the partner is connected makes no difference, and an exchange that's already open carries on.

That has two limits. A dead connection counts as open until the relay notices. And `a_saw` and `b_saw` include lines that were waiting for a volunteer who never came back.

## How far you can rely on it
Here an *answer* is a line that was captured during an exchange. One that comes too late is an ordinary message, and reaches the partner. A *record* is a conversation's saved entries, which are the rows of its export.

**Proved of the saved data,** whichever command, message or timer changes it (src/history.stet, src/state/validity.stet and `State.rules`):
- Both sides of a conversation are volunteers who have agreed and haven't left, and no two volunteers share a side. A volunteer's code, `agreed_at` and side never change once they're set.
- An entry in a record is never edited or removed.
- Any two trials in a record, of either kind, are at least the study's time and number of messages apart.
- Each trial comes in a lull, straight after a message from the volunteer that it goes to.
- Messages are hidden or held only in the exchange that follows a question, and so never because of a control. The hidden ones are the asked volunteer's, and the held ones are their partner's.
- Apart from answers, every saved message is either passed to the partner, once, unchanged and in order, or is still held. Nothing is held after the end.
- Each condition's count equals its trials in the records, and no condition is more than `max_lead` ahead of another.

These hold of a data folder that only the relay has written to, and aren't checked at startup. Each save is also checked as it runs, for consent, and for an edit to an entry or to a volunteer's code, `agreed_at` or side.

**Proved of each step** (src/conversation.stet, src/events.stet, src/balance.stet, src/state/ and src/volunteer.stet):
- A volunteer's connection speaks only as that volunteer, and ends only their own conversation.
- Leaving withdraws a volunteer's consent, or ends their conversation if they've just been paired. Pairing needs both volunteers' consent, so one who has left isn't paired until they agree again.
- A valid message is recorded, and is in its sender's view, unless the conversation is over or saving fails. It's recorded as an answer exactly if its sender is being asked.
- An inserted line or an answer is never in the other volunteer's view, and an inserted line looks like any other from the partner.
- A control is in neither volunteer's view, and opens no exchange. A trial is a control exactly if its condition is one.
- There's a trial only if the words of one of its condition's phrases come together in the message's own text, so never for a phrase that was only quoted.
- When the relay checks a conversation, and the phrase, the pace and the balance all allow a trial, there is one exactly if its volunteer has been connected since it fell due. For one with no connection, nothing is recorded or counted.
- When the relay checks an exchange, it ends exactly if its answer has paused, a held message has waited its time, or 100 are held. Neither wait counts any time from before the relay last started or noticed a freeze. A check that has waited 1.5 s or more for its turn goes by the time at which it began to wait, since it can't tell whether the relay froze meanwhile. Ending the conversation ends the exchange too.
- If the study has an acknowledgement, it's sent once, as an answered exchange ends, and at no other time. There's none if the end of the conversation cuts the exchange short.
- After each message, the relay does whatever is already due. The time that it works out for its next check is never later than the next trial or the end of an exchange.
- The debrief picks out as changes exactly the events that only one volunteer saw.

Setting the timer and running the checks on time are only tested. So are knowing who is connected and when the relay started, noticing a freeze, keeping an exchange open during a slow shutdown, splitting text into words, and choosing among conditions that fit.

**Proved of signing in** (src/connections.stet): the relay's list of a volunteer's connections never has more than four. Adding one keeps it and the three before it, and doesn't change how long they've been connected. Adding each sign-in to that list, and closing the connection that drops off it, are only tested.

**Proved of replies** (src/post.stet and src/state/replies.stet):
- A reply's text is saved unchanged, and the message is its quotation followed by all of that text.
- The quotation is the whole or the first 40 characters of the latest message that the volunteer has been passed, without any quotation of its own. While they're being asked, a question to them counts as such a message.
- Unless a reply is recorded as an answer, what it quotes is a real message that the partner sent and that has been passed on. So it's never an inserted line, an answer or a message that's still held.
- There's nothing to reply to exactly if there's no message that it may quote, and a reply is too long exactly if it's over 2,000 bytes in all. Neither refusal changes anything.

**Proved of the table of trials** (src/state/trials.stet), for a conversation up to a given entry:
- Each of its trials is found once and in order, and nothing else is.
- A trial's trigger is the entry just before it. Its answer, its count of held messages and its `next` come from all of the entries up to the following trial, and from no others.
- Its outcome and latency follow from those entries, and from whether an exchange was open.

Covering every conversation at one moment, noting whether an exchange is open, and looking up the volunteer's number and the answer's text are only tested.

**Proved of secrecy** (src/state/secrecy.stet and src/volunteer.stet):
- What an answer says makes no difference to the conversation's state. Rewording one in the record changes nobody's screen but its author's, until the debrief.
- A connection is sent the screen and the debrief of its own volunteer's side, and the debrief only once the conversation is over.
- Consent is saved only for the connection's own volunteer, after a line that was read as `/agree`, and withdrawn only after one that was read as `/end`. No other command or timer changes anyone's consent.

These are separate proofs. That they add up to the same bytes on the partner's connection, notices included, is tested by running the whole relay with different answers. An answer's timing and its number of lines can still affect when the partner is next asked a question, and when a very long conversation ends. So can a control.

**Where the proofs stop.** Times are the machine's clock when a change is saved, and not when a line is sent or reaches a screen. So an answer is late if it's sent after its exchange's end is saved, even if a freeze or a slow network has kept that from the screen. The proofs take the store library's word for what it saves, and say nothing of a change that panics.

**Only tested,** besides what's named above:
- What comes in: the study file, older data, signing in, and turning a typed line into a message, a reply or a command.
- What goes out: sending every entry to a connection once and in order, and the text of every screen line, question, notice, debrief and table.
- That other people's conversations send nothing to a volunteer who isn't paired.
- Recovery after a crash, and closing every connection of a volunteer who has left.

The tests compare whole conversations with a separate model, both on the rules alone and on the running relay with its own timers. They also compare the trials with the model's, rebuild both screens from each debrief, simulate crashes, freezes, bad disks and races, and run the built program on the largest conversation, the longest answer, the longest reply, a freeze and 300 sign-ins with one code. When memory is full, it's tested that messages are refused, that held ones are still released, that a waiting volunteer can leave, and that a conversation with nothing held can still be ended.

**Neither proved nor tested:** new trials, the table of trials and restarts when memory is full. NOTES.md says when `/end` can be refused.
