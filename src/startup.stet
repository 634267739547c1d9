// Decides whether the relay may start with a study, given what's in its data folder.
//
// Any study has to keep the `where` clauses in study.stet. The two checks here came later, and
// aren't among those because a folder that was begun before them still has to open and carry on.
import settings
import server/rules
import ./state { database }
import ./study { Study }

// A folder belongs to its study once anyone has been invited.
type Standing = new | resumed | different

// Saves the study in the folder, or fails with the first thing that's wrong with it.
pub fn adopt(study: Study) {
  match standing_of(study) {
    :new => {
      check_lulls(study)
      check_acknowledgement(study)
    }

    // Its volunteers agreed to it as it is, and it can't be changed, so it's spared both checks.
    :resumed => {}

    // This is refused below in any case, so a check only decides which error it gets. A brace is
    // named, and a narrow range of lulls isn't.
    :different => check_acknowledgement(study)
  }

  if not database.change(rules.no_caller(), (state, _) => state.adopt_study(study)) {
    fail settings.invalid("--study", "the data folder belongs to a different study")
  }
}

fn standing_of(study: Study) -> Standing {
  if database.state().volunteers.size() == 0 { return :new }
  if database.state().study() == study { :resumed } else { :different }
}

// The timer runs about 10 ms late, so it could miss every lull in a narrower range.
fn check_lulls(study: Study) {
  if study.pace.max_lull - study.pace.min_lull < 100ms {
    fail settings.invalid("--study", "needs max_lull_ms to be at least 100 more than min_lull_ms")
  }
}

// Nothing is filled in there, so a placeholder would give the insertion away.
fn check_acknowledgement(study: Study) {
  if study.acknowledgement is some(text) and (text.has('{') or text.has('}')) {
    fail settings.invalid("--study", "can't have \{ or } in its acknowledgement")
  }
}
