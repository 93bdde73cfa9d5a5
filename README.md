# The Long Way Home

> One October evening I got off the bus, took the lane, did not listen to my sister’s message, and walked home.

This is a web page that tells a short story, beginning with that one sentence. Any underlined phrase unfolds into more detail, and four decisions are hidden in the folds. Each decision rewrites the story. If you hurry past one, the lane in the picture grows a bend that brings you round to it again. At home, you fold it all back into one changed sentence. The browser saves your walk and your earlier evenings, which you can unfold again or send to a friend.

## Run it
You need Stet, and Node 22.15 or later. Run this, and open http://127.0.0.1:8080.

    stet run --watch

For a short walk, press **Nell’s message** in the bar at the bottom. Then press **Call her, without listening**, **Go home** and **Fold the story**. The sentence is now this one.

> One October evening I got off the bus, took the lane, called my sister, and came home to make up the spare bed.

`stet release` writes the site to site/dist. It has to be served at the top of its address, and not in a folder, as its links assume that.

## What is proved, and what is only tested

    stet prove --thorough
    stet test --thorough --scripts    # the tests of layout and of colors need Chromium

**The proofs** cover every possible walk. They show which lines of the story are chosen, what each step does to the walk and its bends, what becomes of an evening, what a link's code holds, and how far to scroll. Each rule that they cover is marked "Proved" below. No proof says anything about a step that panics.

**Everything else is only tested,** and two of those things lie behind every rule.
- **The words are only tested.** Each line of the story is tagged with the facts that it relies on, such as "the gate was mended". The proofs read those tags, and not the English or how it's put together. Tests match the tags to the words by a list of giveaway phrases, and search whole stories for those phrases, on 4,096 fixed walks and on generated ones. They also compare the folded sentence with a plain model's, on generated walks and on 2,058 ways home, no two of which end alike.
- **The page is only tested.** That means that each button takes the right step, that the page draws the result, and that the browser saves it and reads it back. The tests include random clicks, two tabs at once, full storage, spoiled saves, forced colors and windows of 37 shapes.

**Only a person's reading** has checked that the list of phrases is right, and that the rest of the prose is consistent. A line with no tag and no listed phrase could say anything.

## The rules
A *matter* is one of the four things to decide about: Mrs. Okoro, the dog, Plot Nine and Nell's message.

### The story
- You can change your mind at any time. What that rewrites is marked in gold, apart from the decision's own outcome.
- **Proved:** a line is only chosen where its facts hold, and they hold just when the walker's decisions and bends say so.
- **Proved:** a summary's facts never contradict those of a line beneath it, at any depth. The one exception is that the hill may say "finally called my sister" above a bend where "I went by", so long as a later bend comes back to her. That a passage's phrases are the ones that the proof puts beneath it is only tested.
- **Proved:** closing a passage and reopening it leaves the walk, and what's open, exactly as they were. Reopening never moves the walker or changes the walk, however much has happened in between.
- **Proved:** opening or closing one passage opens or closes no other, and nor does deciding. Walking to a stop or facing a matter opens just its passage and those around it, and closes none.
- A passage's words are changed only by a decision before it or inside it, and hurrying past a matter counts as deciding to put it off. That's **proved** of its lines, its summary and its outcome, and only tested of its details with their phrases filled in.

### The lane
- **Proved:** away from home, the walker goes to each passage when it's first opened.
- **Walk on**, **Hurry home** and the picture's landmarks move them too, and a landmark does so even from home.
- **Proved:** the walker has noticed the message from the start. They notice each other matter just when its own phrase is opened. That those phrases' words show them is only tested.
- **Proved:** a first opening, a walk to a stop and facing a matter each add exactly one bend for each matter that they pass, if it was noticed and unresolved. No other step adds a bend, and none is lost while the walk lasts.
- A matter that's been hurried past can only be decided at its newest bend, and the village goes on telling how it was passed.
- The picture draws the bends that the story tells, and there's no limit on their number.

### At home
- **Proved:** the walker is never home with a noticed matter unresolved. Deciding each one, in any way, lets them go home without another bend.
- **Proved:** folding closes the sentence's own phrases, and changes nothing else. By their tags, those phrases tell every decision, the last one tells how the message was dealt with, and the opening's "did not listen" and "walked home" are gone.
- Folding takes a moment, and any step in that time calls it off, even one in another tab. The ending shows whenever the sentence's phrases are all closed, whether by folding or by hand.
- **Proved:** opening a passage from home adds no bend, and leaves the walk exactly as it was, unless it's the first sight of a matter. That takes the walker there.
- **Proved:** whatever is read while staying at home is in the walk's evening, even if the walker goes to another stop before starting over.
- Such a passage has the words that it would have down the lane, and counts in the tally and the link. Whatever is read after leaving home joins the evening when the walker gets home again.

### Evenings
- An *evening* is a walk as it last stood at home. Two are the same only if they have the same decisions, the same bends in order, and the same passages that were ever opened.
- **Proved:** an evening has just the decisions, bends and passages that there were at home, and only a step that ends at home replaces it.
- **Proved:** when a walk ends, its evening is set aside for the list, if it has one, and waits there until the page releases it. That it then reaches the list is only tested.
- **Start over** and **Walk on from here** both end the walk. Their questions say whether it will go into the list as it is, as it last stood at home, or not at all. If it has never been home and nothing is being avoided, they advise going home first. It's **proved** that this forecast comes true and that the advice works, but the wording is only tested.
- **Evenings** lists them newest first, each with its sentence and a tally of its decisions and passages. The ending shows its own tally, and lists the others.
- **Proved:** adding an evening puts it first, once, and leaves the others in order. Forgetting takes off just that one, and the page never forgets one unless the reader has said yes to a question.
- An evening opens folded, beside its own lane, and has the words that it had at home. Reading it saves nothing, even if a choice is pressed.
- **Proved:** unfolding an evening changes nothing in it, and opens only passages that were opened on that walk. Walking on from it starts with a folded copy.
- That copy's inner passages are already open. Walking on doesn't keep a sent evening, but the copy is kept when it ends, as any walk is.
- **Back to my walk** leaves an evening or a refused link. If nothing has ever been opened on the walk in progress, it says **Start a walk**, and there's no remark that the walk is as it was left.
- A sentence that an earlier version saved stays in the list, even beside an evening with the same words. It doesn't open, can't be forgotten, and is never marked as unsaved.

### Links
- **Copy a link** gives an address that holds the evening itself, if it has at most 200 bends. It still opens after the evening has been forgotten.
- **Keep this evening** adds a link's evening to the list. It's offered even if that evening is kept already.
- A link is refused if its evening is cut short, isn't at home, has too many bends, or breaks a rule that a saved walk must keep.
- **Proved:** a code that arrives unchanged can't open as a different evening. It has 36 characters and one more for each bend, and one that's cut short can't pass for a whole one. That every code does open is only tested.

### Saving
- An evening is only called kept once it's saved in the list. While storage is full or blocked it still opens, but every list marks it "Not saved". Its bar says so too, and suggests a link if it can be sent. **Keep this evening** saves it once there's room, and so does the walk's next step.
- An unsaved evening outlasts a reload only if there was room to save it with the walk. Otherwise it leaves the list, though its address still opens it as if it had been sent.
- No kept evening is lost except by **Forget this evening**. If the browser refuses to save that, the evening stays in the list.
- Whatever was saved is checked each time that it's read, and is refused if it couldn't keep the rules. A walk is refused, for instance, if it has a bend for something never noticed, has noticed something never shown, has shown a bend that isn't there, or has left an unresolved matter behind.
- The list outlasts a walk that can't be read, and that walk's own evening is kept if it's still legible. An evening that can't be read costs only itself, and stays in storage. The reader is told of either loss until they dismiss the notice.
- Tabs share one walk. A question is withdrawn if another tab's step makes it untrue. A tab that has missed another's steps, as when it was frozen, catches up at the next click, and that click does nothing else to the walk, even if it's a yes.

### What's in sight
- A choice's outcome, or any control that's reached by the keyboard, is scrolled wholly clear of the bar and the picture. If it's too tall for that, it's shown from its first line. Working out the distance is **proved**, but measuring and scrolling are only tested.
- If that hides a choice that was made by the keyboard, its outcome takes the focus.
- In forced colors, what changed is marked in the browser's own color for marks, and the bar names no color.
- On a phone, every avoided matter can be read without scrolling sideways.

## Limits
- Stet's pages are experimental, and this one has only been tried in Chromium.
- A crash can lose the last minute of a walk, even if it had got home.
- A spoiled save can lose its evening, or keep it as it stood on an earlier visit home.
- If two tabs keep an evening within a few milliseconds, one could be lost, as the browser has no lock on its storage.
- Once a tab has failed to save, it stops following the walk in other tabs. If they then go on with it, that tab saves its evenings but not its walk, until it's reloaded.
- An altered link isn't always refused, and can open as another evening.
- An evening holds no prose, so a later version that edits the story edits it too.
- Beyond about fifty bends, they're hard to tell apart. On a crowded hill, a click can reach a nearby bend.
- An upright phone shows only the landmarks near the walker.

## The code
It's in site/src, apart from the shared style sheets in site, and the test of forced colors in site/test.

| Files | What they have |
|-|-|
| landmarks, matters, walk | The village's stops, what can be avoided and decided, and when the lane bends |
| outline, lines, telling | The tree of passages, the facts behind each line, and the words that result |
| reading, evening | What's open, and a walk as it stood at home |
| journal, shelf, link | The walk as it's saved, the list of evenings, and the code in a link |
| story/ | The prose |
| rules/ | The proofs about summaries, reopening and coming home. Those about bends are in walk and reading |
| session, walking, visit | What's shown, which is either the walk in progress or a visit to an evening, and the steps on each |
| saving | An evening's way into the list, and what "waiting", "listed" and "kept" mean |
| saved_journal, saved_shelf, damage | The browser's storage, and what couldn't be read from it |
| sight | All of the scrolling, whose margins are in site/scrolling.css |
| app, prose, controls, ending, evening_list, visit_views, questions, sending, losses | The views, and the questions that they ask |
| picture/ | The lane's geometry and the drawings, whose colors are in site/paints.css |
| helpers.tests, samples.tests | What the page tests share, and the steps from which walks are drawn |

Most page tests leave out the measured scrolling, by `Layout = Unmeasured {}`, so that they can stay in the simulated browser. So does `stet eval` on app.stet, and its pictures may not be scrolled as a reader's page would be. Put a test of that scrolling in sight.tests.

A new line of the story that has a fact needs a giveaway phrase in story/cues.tests.

The page uses Stet's look, icons, dialog, toasts and tooltips. It leaves extra/tree_view, which draws rows where this needs phrases in running prose, and extra/zoomable, since the whole lane always fits the picture, which pans by itself on a phone.
