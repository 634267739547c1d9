# The Question Nobody Asked

A chat relay for studying how people explain themselves. It pairs volunteers who have agreed to altered messages, and watches for the researcher's phrases. At a lull it sends a short question that seems to come from the partner, hides the answer, and holds the partner's messages until the exchange ends. Afterward, both volunteers see every change, and the researcher gets both views aligned.

    Ann sees                        Bo sees
    you: it's sort of blue          partner: it's sort of blue
    partner: sort of?
                                    you: got it
    you: more like teal
    partner: oh ok
    partner: got it

## Running it
    stet build
    export TOKEN=$(openssl rand -hex 16)
    RESEARCHERS=lena:$TOKEN tmp/main --listen 127.0.0.1:7000 --study study.json &

Everyone connects with a line client, such as `nc 127.0.0.1 7000`. Lines are UTF-8 and aren't encrypted, so put TLS or an SSH tunnel in front of anything but a trusted network. Everything is saved in the folder that DATA names, or else in data/, and conversations carry on after a restart.

**A volunteer** types their code, reads the consent text and types `/agree`. Once they're paired, each line is a message, which comes back after `you: ` when it has been saved. `/end` ends the conversation for both and shows the debrief. The same code reconnects, or shows the debrief again. Lines that begin with `*` are from the relay.

**A researcher** types `researcher TOKEN`, and then commands. A reply is `OK …` or `ERR reason`, and a table is `OK n` and then n lines of CSV.

| Command | Reply |
|-|-|
| `invite` | A new volunteer's number, and the code to give them, which is shown only once |
| `volunteers` | A table of who is invited, waiting, talking or finished |
| `pair 1 2` | The number of a new conversation, in which volunteer 1 is side a and 2 is side b |
| `end 1` | Ends conversation 1 |
| `balance` | A table of how many questions each condition has had |
| `export 1` | A table of conversation 1's events, with the line that each side saw in `a_saw` and `b_saw` |

To save an export from bash:

    { printf 'researcher %s\nexport 1\n' $TOKEN >&0; read; read; read _ n; head -n "$n"; } <>/dev/tcp/127.0.0.1/7000 >conversation-1.csv

## The study
[study.json](study.json) is a sample. Once anyone has been invited, a different study needs a new data folder.

| Field | Meaning |
|-|-|
| `consent` | The lines that a volunteer reads before agreeing |
| `conditions` | Each has a `name`, `phrases` and `questions`. Phrases match whole words in any case. Questions take turns, and `{phrase}` in one is the phrase as the study spells it |
| `max_lead` | How many more questions one condition may have had than another, over the whole study (1 by default). So a condition whose phrases are rare holds the others back |
| `acknowledgement` | An optional line that's sent in the partner's name after an answer |
| `pace.min_lull_ms`, `max_lull_ms` | A question is about the conversation's latest message, and comes when the silence after it is in this range |
| `pace.min_gap_ms` | The least time between two questions in a conversation, whoever they go to |
| `pace.min_gap_messages` | The fewest messages from the end of an exchange to the next question, counting the one with the phrase |
| `pace.answer_pause_ms` | An exchange ends once the asked volunteer has answered and then been silent for this long |
| `pace.max_hold_ms` | It also ends once a message has been held for this long. Until one of those happens, the question stays open |

## How far you can rely on it
**Proved,** for every step of the rules in src/conversation.stet, src/events.stet and src/balance.stet:
- An inserted line or a captured answer is never in the other volunteer's view, and an inserted line looks like any other from the partner.
- Every other message is delivered once, unchanged and in order. Held ones are delivered when the exchange or the conversation ends.
- A question goes only to whoever spoke last, in a lull, and only if one of its condition's phrases was found in that message. Finding phrases and wording the question are only tested.
- Questions are at least the study's time and number of messages apart, by the machine's clock.
- No condition gets more than `max_lead` questions ahead of another. When the rules are consulted at a moment that allows a question, one is asked.

It's also proved that the debrief picks out as changes exactly the events that only one volunteer saw.

**Checked on every save:** only a volunteer who has agreed is in a conversation, and the record is never edited.

**Only tested:** everything around those rules. That's signing in, timers, when an answer counts as finished, saving each step, sending the right view to the right connection, keeping the debrief until the end, and the wording of the debrief and the export. The tests compare whole conversations with a separate model, rebuild both screens from each debrief, simulate crashes, bad disks and races, and run the built program on the largest conversation.
