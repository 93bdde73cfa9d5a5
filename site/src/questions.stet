// The questions that come before a walk is ended, each of which says what will become of it.
import widgets/dialog
import ./evening { Evening }
import ./journal { Fate }
import ./saved_journal
import ./session

fn warning(fate: Fate) -> Text {
  match fate {
    :lost => "Your walk hasn’t reached home, so it won’t be kept."
    :lost_short_of_home =>
      "Your walk hasn’t reached home, so it won’t be kept. Go home first to keep it."
    :kept => "Your walk goes into your evenings."
    :kept_as_last_at_home =>
      "Your walk goes into your evenings as it last stood at home. Anything since is forgotten."
  }
}

pub action confirm_start_over() {
  skip if running

  if await dialog.confirm(
    "Go back to the bus stop?",
    detail: warning(saved_journal.fate),
    accept: "Go back",
    decline: "Keep walking",
  ) {
    session.start_over()
  }
}

pub action confirm_walk_on(evening: Evening) {
  skip if running

  if saved_journal.reading.seen.is_empty()
      or await dialog.confirm(
        "Walk on from this evening?",
        detail: warning(saved_journal.fate),
        accept: "Replace my walk",
        decline: "Keep my walk",
      ) {
    session.walk_on_from(evening)
  }
}

// Another tab's step can make a question untrue while it's open.
task withdraw {
  restart on saved_journal.fate

  confirm_start_over.stop()
  confirm_walk_on.stop()
}
