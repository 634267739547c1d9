# The Question Nobody Asked

This is a chat relay for a linguist who studies how people explain themselves when a partner seems confused. She pairs volunteers who have agreed to altered messages, and the relay watches their chat for her phrases. When a lull follows one, it sends a short question that seems to come from the partner. It hides the answer from the partner, and holds the partner's messages until the answer is finished.

    Ann sees                        Bo sees
    you: it's sort of blue          partner: it's sort of blue
    partner: sort of?
                                    you: got it
    you: more like teal
    partner: oh ok
    partner: got it

At the end, and never before, both volunteers see every change, and the researcher gets both views aligned. An *exchange* is the time from a question until the relay stops hiding and holding messages. A study can also have *controls*, which mark comparable moments at which nothing was asked. A *trial* is a question or a control.

Try the practice session below first. Before you run a real study, read [Limits](#limits) and [What is proved and what is only tested](#what-is-proved-and-what-is-only-tested).

## A practice session
You can play the researcher and both volunteers yourself. Paste each block of commands into one bash shell, in this folder. What it prints comes after it, though your times will differ.

**Start the relay** with the sample study. The first build takes a minute or two. The token is the researcher's password, and DATA names the folder that everything is saved in.

```bash
stet build >/dev/null
token=$(openssl rand -hex 16)
practice=$(mktemp -d)
RESEARCHERS=lena:$token DATA=$practice/data tmp/main --listen 127.0.0.1:7000 --study study.json &
relay=$!
sleep 2
```
```text
listening on 127.0.0.1:7000
```

This first start also prints notes about `DATA_THERE` and `BACKUP_SENT`. Nothing is wrong, and you can ignore them in a practice. [Running a study](#running-a-study) says what they ask of you.

**Invite two volunteers.** This opens a connection each for Lena, who is the researcher, and for Ann and Bo. `say` types a line on one of them, and `show` prints what has arrived there.

```bash
exec 3<>/dev/tcp/127.0.0.1/7000 4<>/dev/tcp/127.0.0.1/7000 5<>/dev/tcp/127.0.0.1/7000
lena=3 ann=4 bo=5
say() { echo "$2" >&"$1"; }
show() { while IFS= read -r -t 1 -u "$1" line; do echo "$line"; done; }

say $lena "researcher $token"; show $lena
say $lena invite; read -r -u $lena _ _ ann_code
say $lena invite; read -r -u $lena _ _ bo_code
say $ann "$ann_code"; say $bo "$bo_code"; show $ann
```
```text
* Welcome. Please type your code.
OK
* Welcome. Please type your code.
* You are volunteer 1.
* This study looks at how people explain themselves in a text chat.
* The relay may send you questions that seem to come from your partner, and may ask them questions in your name.
* It may hide replies and delay messages. The researcher keeps the whole conversation.
* You can stop at any time. At the end, you will both see everything that was changed.
* Type /agree to take part, or disconnect if you'd rather not.
```

**They agree, and Lena pairs them** in conversation 1. Bo is told the same as Ann.

```bash
say $ann /agree; say $bo /agree; show $ann
say $lena "pair 1 2"; show $lena
show $ann; show $bo >/dev/null
```
```text
* Thank you for agreeing. Please wait for a partner.
OK 1
* You have a partner. Type a line to send it, /re and a line to quote their latest message, or /end to finish.
```

**Ann is asked a question, and answers it.** It comes 3 seconds after her phrase, and the exchange ends 10 seconds after her answer. Bo sees none of it.

```bash
say $ann "it's sort of blue"; sleep 5
say $bo "got it"; sleep 1
say $ann "more like teal"; sleep 11
echo "Ann sees"; show $ann
echo "Bo sees"; show $bo
```
```text
Ann sees
you: it's sort of blue
partner: sort of?
you: more like teal
partner: oh ok
partner: got it
Bo sees
partner: it's sort of blue
you: got it
```

**Ann ends the conversation,** and both of them get a debrief. This is Bo's.

```bash
say $ann /end; show $bo
```
```text
* The conversation is over. Here it is again, with ! before each change that the relay made.
  partner: it's sort of blue
! sent to your partner, as if from you: sort of?
! written by you, and held back: got it
! written by your partner, and hidden from you: more like teal
! sent to your partner, as if from you: oh ok
! passed on to your partner, 11.0 s late: got it
* Nothing else was changed. Your code will show you this again. Thank you for taking part.
```

**Lena saves her tables,** and stops the relay. The first has both views of the conversation, and the second has a row for each trial.

```bash
table() { say $lena "$1"; read -r -u $lena _ rows; head -n "$rows" <&$lena; }
table "export 1" >"$practice/conversation-1.csv"
table trials >"$practice/trials.csv"
cat "$practice/conversation-1.csv" "$practice/trials.csv"
kill $relay; wait $relay
```
```text
conversation,entry,time,event,condition,phrase,held_ms,a_saw,b_saw
1,1,2027-01-09T10:00:00.120Z,said,,,,you: it's sort of blue,partner: it's sort of blue
1,2,2027-01-09T10:00:03.131Z,question,hedge,sort of,,partner: sort of?,
1,3,2027-01-09T10:00:05.124Z,held,,,,,you: got it
1,4,2027-01-09T10:00:06.127Z,answer,,,,you: more like teal,
1,5,2027-01-09T10:00:16.138Z,acknowledgement,,,,partner: oh ok,
1,6,2027-01-09T10:00:16.138Z,released,,,11014,partner: got it,
1,7,2027-01-09T10:00:19.135Z,ended,,,,,
conversation,entry,time,volunteer,condition,phrase,outcome,trigger,question,latency_ms,answer_lines,answer,held_lines,next_ms,next
1,2,2027-01-09T10:00:03.131Z,1,hedge,sort of,answered,you: it's sort of blue,partner: sort of?,2996,1,you: more like teal,1,,
```

## Running a study
Write your own study file, as [The study](#the-study) describes, and start the relay as above, with a DATA folder that you'll keep. If DATA isn't set, the relay uses data/. Conversations carry on after a restart.

The notes at the first start ask you to add two settings beside DATA.

- **`DATA_THERE`** guards against starting on the wrong folder. The relay found no data, so it began an empty folder, as it would if you mistyped DATA. Set `DATA_THERE=1` at every later start, and it will refuse to start unless your data is there.
- **`BACKUP_SENT`** is a reminder that the relay makes no backups, and it comes at every start until you set it. The simplest backup is to stop the relay and copy the data folder to another machine. If you do that, or need no backup, set `BACKUP_SENT=none`. To copy it while the relay runs, `stet release --verify` and then `stet deploy backup` write the program out/backup. Then set `BACKUP_SENT` to the folder where `out/backup send` leaves its receipt.

Everyone connects with a line client, such as `nc 127.0.0.1 7000`, and types lines in UTF-8.

**A volunteer** types their code, reads the consent text and types `/agree`. Once they're paired, each line is a message, which comes back after `you: ` when it has been saved. `/re` and a line quotes their partner's latest message, as described under Replies. `/end` ends the conversation for both and shows the debrief. The same code reconnects, or shows the debrief again. Lines that begin with `*` are from the relay.

A volunteer has at most four connections. A fifth sign-in works as usual, and their oldest is told that they've signed in elsewhere, and is closed at once. One that's too far behind to take the notice is closed without it. That isn't leaving or being away. Researchers have no such limit.

`/end` while waiting for a partner records that they've left, and closes all of their connections. If they sign in again they get the consent text, and only `/agree` makes them `waiting`, though `agreed_at` keeps its first time. If they were paired just before their `/end`, it ends that conversation. At the consent prompt, `/end` only disconnects.

**A researcher** types `researcher TOKEN`, and then commands. A reply is `OK …` or `ERR reason`, and a table is `OK n` and then n lines of CSV.

| Command | Reply |
|-|-|
| `invite` | A new volunteer's number, and the code to give them, which is shown only once |
| `volunteers` | A table of who is invited, waiting, left, talking or finished. Its last column, `connected`, is `yes` or `no`, so look there before you pair |
| `pair 1 2` | The number of a new conversation, in which volunteer 1 is side a and 2 is side b. It's `ERR volunteer left` if either has left, but one who has merely disconnected can be paired |
| `end 1` | Ends conversation 1 |
| `balance` | A table of how many trials each condition has had. Its column `questions` counts controls too |
| `export 1` | A table of conversation 1's events, with the line that each side saw in `a_saw` and `b_saw` |
| `trials` | A table with a row for each trial in the study, by conversation and then by entry |
| `trials 1` | The same, for conversation 1 alone |

## Replies
If Ann's latest message to Bo is "is it round?" and he types `/re yes`, both of them see `[re: is it round?] yes`.

- The quotation is the whole message if it has at most 40 characters (code points), and otherwise the first 40 and `...`. If that message was itself a reply, only its own text is quoted.
- The text is everything after `/re` and one space, unchanged. Spaces before `/re` are ignored. `/red`, `/Re yes` and a line that's typed as `[re: x] y` are ordinary messages.
- A reply is refused with a notice if its text is missing or blank, if there's nothing to quote, or if it's over 2,000 bytes with its quotation.
- Only the text is searched for the study's phrases.

In every other way a reply is one message like any other, which can be held or be an answer. The debrief, the export and `trials` give it as it was on the screen, and a quotation isn't a change.

**An inserted line is never quoted to the partner.** While a volunteer is being asked, `/re` quotes the question, and the reply is hidden as part of their answer. Once the exchange has ended, it passes over the question and the acknowledgement, and quotes the latest message that the partner really sent. If there's none, there's nothing to reply to.

## The study
A study is a JSON file with these fields, and [study.json](study.json) is a sample. Once anyone has been invited, a different study needs a new data folder. So keep a copy of the study with its folder, even if it's the sample, which can change.

| Field | Meaning |
|-|-|
| `consent` | The lines that a volunteer reads before agreeing |
| `conditions` | Each has a `name`, `phrases` and `questions`. Phrases match whole words in any case. Questions take turns, and `{phrase}` in one is the phrase as the study spells it. One with `"control": true` has no questions |
| `max_lead` | How many more trials one condition may have had than another, over the whole study (1 by default) |
| `acknowledgement` | An optional line that's sent in the partner's name after an answer. It can't have `{` or `}`, unless someone has already been invited under this study |
| `pace.min_lull_ms`, `max_lull_ms` | A trial is about the conversation's latest message, and comes when the silence after it is in this range, which has to be at least 100 ms wide |
| `pace.min_gap_ms` | The least time between two trials in a conversation, whoever they go to |
| `pace.min_gap_messages` | The fewest messages from a control, or the end of an exchange, to the next trial, counting the one with the phrase |
| `pace.answer_pause_ms` | An exchange ends once the asked volunteer has answered and then been silent for this long |
| `pace.max_hold_ms` | It also ends once a message has been held for this long. Until one of those happens, the question stays open |

A trial *falls due* once the lull and the gap have both passed. An answer is whatever the asked volunteer sends until the exchange ends.

After a restart, both of an exchange's waits count from no earlier than the start, so that the asked volunteer can come back and answer. After a freeze, as when the relay is suspended or its machine sleeps, they count from no earlier than its end. A freeze of 1.5 s or more always counts, and one of about a second may. Being idle isn't a freeze. `held_ms` and the debrief's delay still count from when the message was sent.

## Controls
In this study, "sort of" is questioned about half of the time, and otherwise only recorded:

    {
      "consent": ["The relay may add questions, hide replies and delay messages."],
      "conditions": [
        {"name": "hedge", "phrases": ["sort of"], "questions": ["{phrase}?"]},
        {"name": "quiet", "phrases": ["sort of"], "control": true}
      ],
      "acknowledgement": "oh ok",
      "pace": {
        "min_lull_ms": 3000, "max_lull_ms": 10000, "answer_pause_ms": 10000,
        "max_hold_ms": 45000, "min_gap_ms": 60000, "min_gap_messages": 4
      }
    }

A control is chosen exactly as a question would be. It counts in `balance` and against `max_lead`, both gaps start again from it, and its message gets no other trial. But nothing is sent, held or hidden, and neither screen nor debrief shows it. The export has it as the event `control`, with its condition and phrase.

A control's `questions` is left out or empty, and any other condition needs at least one. A pilot study may be all controls.

## The table of trials
`trials` works while people talk, and shows the study at one moment.

| Column | Meaning |
|-|-|
| `conversation`, `entry`, `time`, `condition`, `phrase` | As in the export's row for the question or control |
| `trigger`, `volunteer` | The message with the phrase, and its author's number |
| `outcome` | `control` for a control. A question is `open` while its exchange lasts. However that ends, it's then `answered` if a line was captured, and otherwise `unanswered` |
| `question` | The question as it was sent |
| `latency_ms` | From the question to the answer's first line |
| `answer`, `answer_lines` | Every captured line, in order, with a tab between lines, and how many there are |
| `held_lines` | How many of the partner's messages were held in that exchange |
| `next`, `next_ms` | The volunteer's first message after the trial that isn't an answer, if it comes before the conversation's next trial, and the time from the trial to it. This shows what people add unprompted, and answers that came too late |

Each line of text is as on that volunteer's screen, with its `you: ` or `partner: `. Durations are differences between the export's times, outages included. Where there's nothing to give, a count is 0 and any other cell is empty.

## When someone is away
A trial goes only to a volunteer who has a connection open. If they have none when it falls due, that message is passed over, even if they return within the lull. Nothing is recorded or counted for it, and it doesn't start a new gap. Whether the partner is connected makes no difference, and an exchange that's already open carries on.

## Limits
**What volunteers see**
- An answer is recognized by time alone. So a late answer reaches the partner, who never asked the question. And a line that was already being typed when the question came is hidden, though it isn't an answer. Set `answer_pause_ms` longer than a line takes to type, or an answer's second line will be late.
- Times are the machine's clock when a change is saved, and not when a line is sent or reaches a screen. So an answer is late if it's sent after its exchange's end is saved, even if a freeze or a slow network has kept that from the screen.
- Once an exchange has ended, `/re` passes over the lines that were inserted, and a volunteer could notice that.
- A message that's padded with spaces to a terminal's width can look like a notice from the relay, since the rest of it then begins a new row.

**Trials and the tables**
- A trial is passed over, with no record, if the balance rules it out when it falls due, or if the relay is too busy until its lull is over. So a condition whose phrases are rare holds the others back.
- A dead connection can count as open for about 3 minutes if it's idle, and about 16 once a line was sent to it. In that time its volunteer is listed as connected, and can be given a trial.
- `a_saw` and `b_saw` include lines that were waiting for a volunteer who never came back.
- The text in the export and in `trials` is exact. Open them as comma-separated, since another separator could make a spreadsheet take part of a message for a formula.

**The clock**
- The relay follows the machine's clock, so don't reset it during a conversation.
- A step back can delay a question past its lull, and the export doesn't show that. An open exchange can last that much longer, hiding real messages, and a delay can be reported as negative.
- A step forward in a lull can lose the trial, and trials can be closer together than the study allows. One of under 1.5 s can end an exchange early, and a larger one counts as a freeze.

**The disk and memory**
- While the relay is down, frozen or can't save, a held message may wait longer than `max_hold_ms`.
- Time in which the relay can't save isn't counted as a freeze, so an exchange's waits don't begin again after it. While the disk is failing, an answer is refused with a notice. If that outlasts one of the waits, the exchange ends once the disk works, and an answer that's sent again then reaches the partner.
- `/end` can be refused when nothing can be saved, and the volunteer is told so. A failing disk can cause that, and so can full memory while about 100 KB of messages are held.
- A data file that's cut short after the relay was killed can open with fewer entries.
- A data folder from before `/re` was added still opens. Copy it first if you may want to go back, since the older relay refuses it afterward.

**The network, and sizes**
- Lines aren't encrypted, so put TLS or an SSH tunnel in front of anything but a trusted network.
- A message has at most 2,000 bytes, and a longer one is refused with a notice. A connection is closed if its first line is over 512 bytes, or if a researcher's command is over 256.
- An exchange ends early once 100 messages are held. A conversation ends by itself at the first message that leaves its export with 10,000 entries or more, controls included.

## What is proved and what is only tested
A rule is *proved* when the compiler has checked that the code keeps it for every possible input. It's *tested* when the relay was tried on many examples and kept it each time, which is weaker.

These are proved:
- Only volunteers who have agreed are paired.
- An inserted question, and the answer that the relay captures, are left out of the partner's view until the debrief.
- Every other message is passed on once, unchanged and in order, or is still being held.
- A trial comes only in a lull after one of your phrases, and keeps the spacing and the balance that your study sets.
- The debrief marks as changes exactly the events that only one volunteer saw.

The proofs are about what the relay decides and saves. Getting that to and from people is only tested. That includes reading your study and what people type, splitting text into words, noticing who is connected, acting on time, the wording of screens and tables, and recovering from a crash. Nothing can promise that an answer comes in time to be captured.

The rest of this section gives the exact statements, and the files that have them. Here an *answer* is a line that was captured during an exchange. One that comes too late is an ordinary message, and reaches the partner. A *record* is a conversation's saved entries, which are the rows of its export.

**Proved of the saved data,** whichever command, message or timer changes it (src/history.stet, src/state/validity.stet and `State.rules`):
- Both sides of a conversation are volunteers who have agreed and haven't left, and no two volunteers share a side. A volunteer's code, `agreed_at` and side never change once they're set.
- An entry in a record is never edited or removed.
- Any two trials in a record, of either kind, are at least the study's time and number of messages apart.
- Each trial comes in a lull, straight after a message from the volunteer that it goes to.
- Messages are hidden or held only in the exchange that follows a question, and so never because of a control. The hidden ones are the asked volunteer's, and the held ones are their partner's.
- Apart from answers, every saved message is either passed to the partner, once, unchanged and in order, or is still held. Nothing is held after the end.
- Each condition's count equals its trials in the records, and no condition is more than `max_lead` ahead of another.

These hold of a data folder that only the relay has written to, and aren't checked at startup. Each save is also checked as it runs, for consent, and for an edit to an entry or to a volunteer's code, `agreed_at` or side.

**Proved of each step** (src/conversation.stet, src/events.stet, src/balance.stet, src/outages.stet, src/state/ and src/volunteer.stet):
- A volunteer's connection speaks only as that volunteer, and ends only their own conversation.
- Leaving withdraws a volunteer's consent, or ends their conversation if they've just been paired. Pairing needs both volunteers' consent, so one who has left isn't paired until they agree again.
- A valid message is recorded, and is in its sender's view, unless the conversation is over or saving fails. It's recorded as an answer exactly if its sender is being asked.
- An inserted line or an answer is never in the other volunteer's view, and an inserted line looks like any other from the partner.
- A control is in neither volunteer's view, and opens no exchange. A trial is a control exactly if its condition is one.
- There's a trial only if the words of one of its condition's phrases come together in the message's own text, so never for a phrase that was only quoted.
- When the relay checks a conversation, and the phrase, the pace and the balance all allow a trial, there is one exactly if its volunteer has been connected since it fell due. For one with no connection, nothing is recorded or counted.
- When the relay checks an exchange, it ends exactly if its answer has paused, a held message has waited its time, or 100 are held. Neither wait counts any time from before the relay last started or noticed a freeze. A check that has waited 1.5 s or more for its turn goes by the time at which it began to wait, since it can't tell whether the relay froze meanwhile. Ending the conversation ends the exchange too.
- If the study has an acknowledgement, it's sent once, as an answered exchange ends, and at no other time. There's none if the end of the conversation cuts the exchange short.
- After each message, the relay does whatever is already due. The time that it works out for its next check is never later than the next trial or the end of an exchange.
- The debrief picks out as changes exactly the events that only one volunteer saw.

Setting the timer and running the checks on time are only tested. So are knowing who is connected and when the relay started, noticing a freeze, keeping an exchange open during a slow shutdown, splitting text into words, and choosing among conditions that fit.

**Proved of signing in** (src/connections.stet): the relay's list of a volunteer's connections never has more than four. Adding one keeps it and the three before it, and doesn't change how long they've been connected. Adding each sign-in to that list, and closing the connection that drops off it, are only tested.

**Proved of replies** (src/post.stet and src/state/replies.stet):
- A reply's text is saved unchanged, and the message is its quotation followed by all of that text.
- The quotation is the whole or the first 40 characters of the latest message that the volunteer has been passed, without any quotation of its own. While they're being asked, a question to them counts as such a message.
- Unless a reply is recorded as an answer, what it quotes is a real message that the partner sent and that has been passed on. So it's never an inserted line, an answer or a message that's still held.
- There's nothing to reply to exactly if there's no message that it may quote, and a reply is too long exactly if it's over 2,000 bytes in all. Neither refusal changes anything.

**Proved of the table of trials** (src/state/trials.stet), for a conversation up to a given entry:
- Each of its trials is found once and in order, and nothing else is.
- A trial's trigger is the entry just before it. Its answer, its count of held messages and its `next` come from all of the entries up to the following trial, and from no others.
- Its outcome and latency follow from those entries, and from whether an exchange was open.

Covering every conversation at one moment, noting whether an exchange is open, and looking up the volunteer's number and the answer's text are only tested.

**Proved of secrecy** (src/state/secrecy.stet and src/volunteer.stet):
- What an answer says makes no difference to the conversation's state. Rewording one in the record changes nobody's screen but its author's, until the debrief.
- A connection is sent the screen and the debrief of its own volunteer's side, and the debrief only once the conversation is over.
- Consent is saved only for the connection's own volunteer, after a line that was read as `/agree`, and withdrawn only after one that was read as `/end`. No other command or timer changes anyone's consent.

These are separate proofs. That they add up to the same bytes on the partner's connection, notices included, is tested by running the whole relay with different answers. An answer's timing and its number of lines can still affect when the partner is next asked a question, and when a very long conversation ends. So can a control.

**Where the proofs stop.** Every time in them is the machine's clock when a change is saved. They take the store library's word for what it saves, and say nothing of a change that panics.

**Some more is only tested,** besides what's named above. One part is reading what comes in, which means the study file, older data, signing in, and turning a typed line into a message, a reply or a command. Another is sending every entry to a connection once and in order, and the text of every screen line, question, notice, debrief and table. It's also only tested that the relay recovers from a crash, that it closes every connection of a volunteer who has left, and that other people's conversations send nothing to a volunteer who isn't paired.

The tests compare whole conversations with a separate model, both on the rules alone and on the running relay with its own timers. They also compare the trials with the model's, rebuild both screens from each debrief, simulate crashes, freezes, bad disks and races, and run the built program on the largest conversation, the longest answer, the longest reply, a freeze, 300 sign-ins with one code and the practice session above. When memory is full, it's tested that messages are refused, that held ones are still released, that a waiting volunteer can leave, and that a conversation with nothing held can still be ended.

**When memory is full,** new trials, the table of trials and restarts are neither proved nor tested.
