// The story as it's shown: phrases that open, the details beneath them, and the choices.
import ./matters { Matter }
import ./outline { Passage, crossroads }
import ./session
import ./sight { fold_id, outcome_id, passage_id }
import ./telling { Piece }
import ./walking

pub view Story(is_ended: Bool = false, is_evening: Bool = false) {
  <article
    class="story"
    class.ended={is_ended}
    class.evening={is_evening}
    class.folding={walking.is_folding}
    aria-label="The story"
  >
    <Details passage={:topic(:tale)}/>
  </article>
}

// The whole sentence, which stays in sight while the story's own copy is unfolded and scrolled
// away.
pub view Synopsis() {
  tale = Passage.topic(:tale)
  changes = rewritten(tale)

  <p class="synopsis">
    for index, piece in telling.details(tale, session.walk) key "{index} {piece.text()}" {
      <span class.changed={piece is :phrase(_, _, _) and changes.has(piece)}>{piece.text()}</span>
    }
  </p>
}

view Details(passage: Passage) {
  live changes = rewritten(passage)

  for index, piece in telling.details(passage, session.walk) key piece_key(index, piece) {
    is_new = @changes.has(piece)
    match piece {
      :words(words) => <span class.rewritten={is_new}>{words}</span>
      :phrase(inner, _, _) if session.offer(inner) == :plain_words => <span>{piece.text()}</span>
      :phrase(inner, words, punctuation) => {
        // A phrase is scrolled to along with its details, or they could push it under the picture.
        <span class="passage" id={passage_id(inner)}>
          <Phrase passage={inner} words={words} is_new={is_new}/>
          {punctuation}
          if session.reading.opened.has(inner) { <Fold passage={inner}/> }
        </span>
      }
    }
  }
}

// A real button can't break across lines, as a phrase in a paragraph has to.
view Phrase(passage: Passage, words: Str, is_new: Bool) {
  <span
    class="phrase"
    class.unread={session.offer(passage) == :unread}
    role="button"
    tabindex="0"
    aria-expanded={session.reading.opened.has(passage)}
    on.click={session.toggle(passage)}
    on.keydown.enter={session.toggle(passage)}
    on.keydown.space.prevent={session.toggle(passage)}
  >
    <span key={words} class.rewritten={is_new}>{words}</span>
  </span>
}

view Fold(passage: Passage) {
  <div class="fold" id={fold_id(passage)}>
    <div class="details">
      <Details passage={passage}/>
      for matter in Matter.all {
        if crossroads(matter, session.walk) == passage { <Choices matter={matter}/> }
      }
      <Outcome passage={passage}/>
    </div>
  </div>
}

view Outcome(passage: Passage) {
  live outcome = telling.outcome(passage, session.walk)
  live changes = rewritten_outcome(passage)

  if not @outcome.is_empty() {
    <p class="outcome" id={outcome_id(passage)} tabindex="-1" key={@outcome}>
      for line in telling.outcome_lines(passage, session.walk) {
        <span class.rewritten={@changes.has(line)}>"{line} "</span>
      }
    </p>
  }
}

view Choices(matter: Matter) {
  live chosen = session.walk.decisions.get(matter)

  <div
    class="choices"
    class.decided={@chosen is not none}
    role="group"
    aria-label="What to do about {matter.title}"
  >
    for choice in matter.choices() {
      <button
        aria-pressed={@chosen == choice}
        aria-disabled={not session.is_walking}
        on.click={session.take_step(:choose(choice))}
      >
        {choice.label}
      </button>
    }
  </div>
}

// A phrase keeps its focus and its open details while the words around it are rewritten.
fn piece_key(index: Int, piece: Piece) -> Text {
  match piece {
    :words(words) => "{index} {words}"
    :phrase(passage, _, _) => "{fold_id(passage)}"
  }
}

// The pieces of a passage that the last decision, or the last hurry, has changed.
fn rewritten(passage: Passage) -> List<Piece> {
  earlier = walking.earlier else return []
  if not passage.exists(earlier) { return [] }
  before = Set.of(telling.details(passage, earlier))
  telling.details(passage, session.walk).filter(piece => not before.has(piece))
}

// The same for its outcome. That of the decision itself is all new, and needs no pointing out.
fn rewritten_outcome(passage: Passage) -> List<Text> {
  earlier = walking.earlier else return []
  is_just_decided = Matter.all.any(matter => {
    crossroads(matter, session.walk) == passage
      and earlier.decisions.get(matter) != session.walk.decisions.get(matter)
  })

  if is_just_decided or not passage.exists(earlier) { return [] }
  before = telling.outcome_lines(passage, earlier)
  telling.outcome_lines(passage, session.walk).filter(line => not before.has(line))
}
