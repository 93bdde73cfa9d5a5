// The questions that come before a step that can't be undone. Those that end a walk say what will
// become of it.
import widgets/dialog
import ./evening { Evening }
import ./journal { Fate }
import ./saved_journal
import ./session
import ./visit
import ./walking

fn warning(fate: Fate) -> Text {
  match fate {
    :lost => "Your walk hasn’t reached home, so it won’t be kept."
    :lost_short_of_home =>
      "Your walk hasn’t reached home, so it won’t be kept. Go home first to keep it."
    :kept => "Your walk goes into your evenings."
    :kept_as_last_at_home =>
      "Your walk goes into your evenings as it last stood at home. Anything since is forgotten."
  }
}

pub action confirm_start_over() {
  skip if running

  if await dialog.confirm(
    "Go back to the bus stop?",
    detail: warning(saved_journal.fate),
    accept: "Go back",
    decline: "Keep walking",
  ) {
    session.take_step(:start_over)
  }
}

pub action confirm_walk_on(evening: Evening) {
  skip if running

  if not walking.has_begun
      or await dialog.confirm(
        "Walk on from this evening?",
        detail: warning(saved_journal.fate),
        accept: "Replace my walk",
        decline: "Keep my walk",
      ) {
    visit.walk_on_from(evening)
  }
}

// Another tab's step can make a question about the walk untrue while it's open.
task withdraw {
  restart on saved_journal.fate

  confirm_start_over.stop()
  confirm_walk_on.stop()
}

pub action confirm_forget(evening: Evening) {
  skip if running

  if await dialog.confirm(
    "Forget this evening?",
    detail: "It will be gone from your list. A link to it will still open.",
    accept: "Forget it",
    decline: "Keep it",
    is_destructive: true,
  ) {
    visit.forget(evening)
  }
}
