# The Long Way Home

> One October evening I got off the bus, took the lane, did not listen to my sister’s message, and walked home.

That's the whole story, until you linger on some of it. Any underlined phrase unfolds into more detail, and four decisions are hidden in the folds. Each one rewrites the summaries around it and the story that follows, and what changed is marked in gold. You can change your mind at any time.

The walker goes to each phrase as you first open it. If that takes them past something that they've noticed and not dealt with, the lane grows a bend, which brings them round to the same thing again. **Walk on**, **Hurry home** and the landmarks in the picture move them too. At home, **Fold the story** closes it all back into one changed sentence. The browser keeps your walk, and the sentences of earlier ones.

It's written in Stet, whose pages are experimental, and it has only been tried in Chromium. It needs Node 22.15 or later.

    stet run --watch                  # serves it at http://127.0.0.1:8080
    stet prove --thorough
    stet test --thorough --scripts    # a few of the tests need Chromium
    stet release                      # writes the site to site/dist

## The rules, and how they're kept

### A summary never contradicts the details beneath it
Each line of the story lists the facts that it relies on, such as "the gate was mended", and is only told where they hold.
- **Proved:** the facts of a summary never deny a decision, or a putting off, that's among the facts told beneath it, at any depth.
- **Tested:** whatever a summary says was decided is told again beneath it. That's tried on all 4,096 walks in which each matter is decided in any way or not at all, and hurried past once or not at all. Turning the lines into the words on the page is also only tested.
- **Neither:** that the English of each line says what its facts say. That was checked by reading.

### Closing and reopening a passage restores its text, unless an earlier decision has changed it
A passage can also be changed by a decision inside it. Hurrying past something counts as a decision: the decision to put it off.
- **Proved:** closing a passage, opening it again and folding the story all leave the walk exactly as it was. Closing or opening one passage opens or closes no other.
- **Proved:** a passage's lines depend only on the bends, and on the decisions made at or before its own end. So a later decision can't rewrite it.
- **Tested,** on generated readings: the words themselves come back the same, and hurrying past something rewrites no earlier passage.

### New bends arise only from matters that the walker has noticed and left unresolved
- **Proved:** a move adds exactly one bend for each such matter that it passes, and no others. Noticing and deciding add none, no bend is lost during a walk, and the walker is never home with a noticed matter unresolved.
- **Tested:** which passages make the walker notice something, that facing what's left leads home, and that the picture draws the bends that the story tells.

The controls, the picture and saving are only tested.

## Where the brief was silent
- The walker starts out avoiding the message, as the first sentence admits, so the very first attempt to skip ahead grows the lane.
- Once something is hurried past, it can only be decided at its newest bend, and the village goes on telling how it was passed.
- Reopening a phrase is only remembering. It doesn't move the walker, so it can't add a bend.
- There's no limit on bends. The lane thins to fit them, though beyond about fifty they're hard to tell apart.

## The code
It's all in site/src.

| Files | What they have |
|-|-|
| matters, walk | What can be avoided and decided, and when the lane bends |
| outline, lines, telling | The tree of passages, the facts behind each line, and the words that result |
| reading, journal | What's open, and what's saved |
| story/ | The prose |
| session | The page's state |
| app, prose, controls, ending | The views |
| picture/ | The lane's geometry and the drawings, whose colors are in site/paints.css |

It uses Stet's look, icons, dialog, toasts and tooltips. It leaves extra/tree_view, which draws rows where this needs phrases in running prose, and extra/zoomable, since the whole lane always fits the picture, which pans by itself on a phone.
