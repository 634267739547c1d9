// Chooses a condition for a trial, and keeps the conditions level across the whole study.
import server/store
import ./message { Message }
import ./phrases { has_phrase, words }
import ./study { Condition, Lead }

// How many trials each condition has had, in the order of the study's conditions.
pub type Tally { pub readonly counts: List<Size>, pub readonly max_lead: Lead }
  // **Balance.** No condition is further ahead of another than the study allows.
  // allow(slow-guard): a study has only a few conditions
  claim every ahead in @counts {
    every behind in @counts { ahead - behind <= @max_lead }
  }

pub Tally is store.Row

pub fn Tally.new(conditions: Size, max_lead: Lead) -> Tally {
  Tally { counts: List.filled(conditions, 0), max_lead }
}

pub fn Tally.has_room_for(self, condition: Size) -> Bool {
  require condition < @counts.size

  // There's room exactly if one more trial would leave the conditions within the limit.
  claim result == every other in 0..@counts.size {
    other == condition or @counts[condition] + 1 - @counts[other] <= @max_lead
  }

  // Balance never rules out a condition that has had the fewest.
  claim if @counts.all(count => @counts[condition] <= count) { result }

  @counts.all(count => @counts[condition] - count < @max_lead)
}

pub spec fn Tally.is_one_more(self, before: Tally, condition: Int) -> Bool {
  @max_lead == before.max_lead
    and @counts.size == before.counts.size
    and every i in 0..@counts.size {
      @counts[i] == before.counts[i] + if i == condition { 1 } else { 0 }
    }
}

pub fn Tally.add(edit self, condition: Size) {
  require condition < @counts.size
  proved require @has_room_for(condition)

  claim @is_one_more(old self, condition)

  @counts[condition] += 1
}

// `condition` is a position in the study's list, and `phrase` is spelled as it is there.
pub data Choice { condition: Size, phrase: Message }

pub spec fn is_eligible(choice: Choice, conditions: [Condition], tally: Tally, text: Str) -> Bool {
  choice.condition < conditions.size == tally.counts.size
    and conditions[choice.condition].phrases.has(choice.phrase)
    and has_phrase(words(text), choice.phrase)
    and tally.has_room_for(choice.condition)
}

pub spec fn could_use(conditions: [Condition], tally: Tally, condition: Int, text: Str) -> Bool {
  0 <= condition < conditions.size
    and conditions.size == tally.counts.size
    and tally.has_room_for(condition)
    and any phrase in conditions[condition].phrases { has_phrase(words(text), phrase) }
}

// Chooses among the conditions that have a phrase in `text` and have room. It prefers the one with
// the fewest trials in the study, and then in this conversation. `lot` settles a tie.
pub fn choose(
  conditions: [Condition],
  tally: Tally,
  used_here: Map<Size, Size>,
  text: Str,
  lot: Size,
) -> Choice? {
  require tally.counts.size == conditions.size

  claim if result is some(choice) { is_eligible(choice, conditions, tally, text) }

  // No chance is passed up.
  claim if result is none {
    every i in 0..conditions.size { not could_use(conditions, tally, i, text) }
  }

  message_words = words(text)
  var candidates = List<Choice>()
  for i, condition in conditions {
    invariant every choice in candidates { is_eligible(choice, conditions, tally, text) }
    invariant if candidates.is_empty() {
      every j in 0..i { not could_use(conditions, tally, j, text) }
    }

    if not tally.has_room_for(i) { continue }
    phrase =
      condition.phrases.first_where(phrase => has_phrase(message_words, phrase)) else continue
    candidates.push(Choice { condition: i, phrase })
  }

  best = try candidates.min_by(choice => rank(choice, tally, used_here))
  tied = candidates.filter(choice => rank(choice, tally, used_here) == rank(best, tally, used_here))
  tied[lot % tied.size]
}

fn rank(choice: Choice, tally: Tally, used_here: Map<Size, Size>) -> (Int, Int) {
  (tally.counts[choice.condition], used_here.get(choice.condition) else 0)
}
