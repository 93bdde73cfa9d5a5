# The Long Way Home

> One October evening I got off the bus, took the lane, did not listen to my sister’s message, and walked home.

That's the whole story, until you linger on some of it. Any underlined phrase unfolds into more detail, and four decisions are hidden in the folds. Each one rewrites the summaries around it and the story that follows, and what changed is marked in gold. You can change your mind at any time.

Until they're home, the walker goes to each phrase as you first open it. If that takes them past something that they've noticed and not dealt with, the lane grows a bend, which brings them round to the same thing again. **Walk on**, **Hurry home** and the landmarks in the picture move them too. At home, **Fold the story** closes it all back into one changed sentence. The browser keeps your walk, and each earlier evening, to unfold again or to send.

It's written in Stet, whose pages are experimental, and it has only been tried in Chromium. It needs Node 22.15 or later.

    stet run --watch                  # serves it at http://127.0.0.1:8080
    stet prove --thorough
    stet test --thorough --scripts    # the tests of layout and of colors need Chromium
    stet release                      # writes the site to site/dist

## Reading from home
- **The walker stays home** while a passage is read for the first time. It has the words that it would have if they'd gone back to it, and counts in the tally, in the evening that's kept and in its link. Folding, or closing the sentence's phrases by hand, brings the ending back.
- **Noticing is more than reading.** Nobody is home with a noticed matter unresolved, so first opening the phrase that shows Mrs. Okoro, the dog or Plot Nine still takes the walker there. The evening has all that was read before that phrase, and gains the rest when they get home again.
- **The landmarks** still move the walker, and once they've left home, so does each first opening.

## Evenings
- **An evening** is a walk as it last stood at home: its decisions, its bends in order, and which passages had ever been opened. It's kept when that walk ends, even if the walker has since gone back down the lane. Two are the same only if all three match, and a repeat moves to the top.
- **Evenings** lists them newest first, each with its sentence and a tally of its decisions and passages. The ending shows its own tally, and lists the others. A sentence that an earlier version kept stays in the list, and doesn't open.
- **Before a walk ends,** the questions of **Start over** and **Walk on from here** say whether it will go into the list as it is, as it last stood at home, or not at all. If it has never been home and nothing is being avoided, they advise going home first.
- **Reading one** changes nothing. It opens folded, beside its own lane, and only the phrases that were opened on that walk unfold, to the words that they had at home. **Walk on from here** ends the walk in progress as **Start over** does, and puts a copy of the evening in its place.
- **Copy a link** gives an address that holds the evening itself, if it has at most 200 bends. A visitor adds it to their list by **Keep this evening**. A link is refused if its evening is cut short, isn't at home, has more bends than that, or breaks a rule that a saved walk must keep.
- **Back to my walk** leaves an evening or a refused link. While nothing has ever been opened on the walk in progress, it says **Start a walk**, and there's no remark that the walk is as it was left.
- **An evening is only called kept once it's saved** in the list. While storage is full or blocked it still opens, but every list marks it "Not saved". Its bar says so too, and suggests a link if it can be sent. **Keep this evening** saves it once there's room, and so does the walk's next step.
- **No saved evening is lost** except by **Forget this evening**, which asks first. They outlast a saved walk that can't be read, and one that can't be read costs only itself. The reader is told of either loss.

## What's in sight
- **A choice's outcome** is scrolled wholly clear of the bar and the picture, or shown from its first line if it's too tall for that. If that hides a choice that was made by the keyboard, the outcome takes the focus.
- **A control that's reached by the keyboard** is scrolled clear of both in the same way, on a walk, an ending or an evening.
- **In forced colors,** what changed is marked in the browser's own color for marks, and the bar names no color.
- **On a phone,** every avoided matter can be read without scrolling sideways.

## Limits
- A crash can lose the last minute of a walk, even if it had got home.
- A spoiled save can lose its evening, or keep it as it stood on an earlier visit home.
- An altered link can open as another evening.
- On a crowded hill, a click can reach a nearby bend.
- An upright phone shows only the landmarks near the walker.
- If two tabs keep an evening within a few milliseconds, one could be lost, as the browser has no lock on its storage.
- Once a tab has failed to save, it stops following the walk in other tabs. If they then go on with it, that tab saves its evenings but not its walk, until it's reloaded.

## The rules, and how they're kept

The proofs cover the steps of a walk, which lines of the story are chosen, the list of evenings, the code in a link and how far to scroll. Three gaps apply to all of the rules below.
- **The words.** No proof reads English, or checks that the chosen lines are the ones that are put into words.
- **The page.** That each button takes the right step, that the page draws the result, and that the browser saves it and reads it back, are only tested.
- **Panics.** No proof says anything about a step that panics.

### A summary never contradicts the details beneath it
Each line of the story is tagged with the facts that it relies on, such as "the gate was mended", and is only chosen where they hold.
- **Proved:** each fact holds just when the walker's decisions and bends say that it does.
- **Proved:** a summary's facts never conflict with those of a line beneath it, at any depth. There's one exception. The hill may sum up "finally called my sister" above a bend where "I went by", so long as a later bend comes back to her.
- **Tested:** that the phrases in a passage are the ones that the proof takes to be beneath it.
- **Tested:** that each line's tags match its words. The test has its own list of giveaway phrases, in story/cues.tests, so a new line with a fact needs a phrase there.
- **Tested,** by searching the finished story for those phrases: it tells just what was decided and put off, and whatever a summary says of that is told again beneath it. That's tried on all 4,096 ways to decide each matter or not, and to hurry past it once or not, and on generated walks whose bends repeat in any order.
- **Neither:** that the list reads the English rightly, or that the rest of the prose is consistent. A line that has no fact and no listed phrase could say anything. Those were checked by reading.

### Closing and reopening a passage restores its text, unless an earlier decision has changed it
A passage can also be changed by a decision inside it. Hurrying past something is a decision: the decision to put it off.
- **Proved:** closing a passage and opening it again leaves the walk, and what's open, exactly as they were. Reopening never moves the walker or changes the walk, however much has happened in between.
- **Proved:** opening or closing one passage opens or closes no other, and nor does deciding. Walking to a stop or facing a matter opens just its passage and those around it, and closes none.
- **Proved:** deciding or hurrying further along the lane never changes a passage's lines, or the words of its summary and its outcome.
- **Tested,** on generated readings: the words of its details come back the same too, with the phrases in them filled in.

### New bends arise only from matters that the walker has noticed and left unresolved
Reopening a later passage, or deciding in one, never bends the lane.
- **Proved,** of every step of a walk, including one that's added later: a new bend is for a matter that was already noticed and unresolved, and that the walker has just passed. No bend is lost while the walk lasts. **Start over** and **Walk on from here** end it.
- **Proved:** opening a phrase for the first time, walking to a stop and facing a matter each add exactly one bend for each such matter that they pass. No other step adds any. The walker is never home with a noticed matter unresolved.
- **Proved:** the walker has noticed Mrs. Okoro, the dog or Plot Nine just when that one's own phrase has been opened. No other step makes them notice anything.
- **Tested:** that those are the phrases whose words show them, and that the picture draws the bends that the story tells.

### At home, you can fold the story back to one changed sentence
- **Proved:** at any point, deciding each noticed matter in any way lets the walker go home without another bend. Folding closes the sentence's own phrases, and changes nothing else.
- **Proved,** going by the lines' tags: each decision is told by one of those phrases. At home, the last one tells how the message was dealt with, and the opening's "did not listen" and "walked home" are gone.
- **Tested:** that the phrases make one sentence, which matches a plain model's word for word. That's tried on generated walks, and on all 2,058 ways home that pass each matter at most once and in the lane's order. No two of those end alike.

### Whatever is read while staying at home is in the evening
- **Proved:** from home, opening a passage never adds a bend. It leaves the walk exactly as it was, unless it's the first sight of Mrs. Okoro, the dog or Plot Nine. Away from home, a first opening takes the walker to its passage.
- **Proved:** a passage that's read while staying home is in the evening that's set aside for the list, with all that was read before it. That holds even if the walker goes to another stop before starting over.
- **Tested:** that the passage has the words that it would have down the lane, and that it's in the tally and the link, even after a reload or **Walk on from here**.

### No evening is lost unless it's forgotten
When a walk ends, its evening is set aside, and waits there until the list has been saved with it. So does a link's, if there's no room to keep it. What's proved is each step on the way. That a saved evening is still there at the next visit is only tested.
- **Proved:** leaving home doesn't change the evening that the walker had there. Only a step that ends at home replaces it. Starting over, or walking on from another evening, sets it aside, and it stays there until the page releases it.
- **Proved:** keeping an evening puts it first, once, and leaves the others in order. Forgetting takes off just that one, and the page never forgets one unless the reader has said yes to a question.
- **Tested:** that each evening that's set aside reaches the list, and that the page never empties or replaces the list. That includes full storage, a tab that's out of date, a spoiled walk, a spoiled evening and the last version's save.
- **Tested,** on random steps in two tabs as storage fills and empties: an evening is called kept just if a reload would list it.
- **Neither:** an evening that's marked "Not saved" may last only until the tab is reloaded or closed. The limits above give the other ways to lose one.

### What a question says will become of the walk is what becomes of it
- **Proved:** starting over or walking on sets aside what the walk's fate says: its evening as it is, the one that it last had at home, or nothing. If the fate is the one that advises going home first, doing so keeps the walk.
- **Tested,** on generated walks: that each question has the words for that fate, and that the list then agrees.
- **Tested:** that a question is withdrawn if another tab's step makes it untrue, and that a yes ends nothing in a tab that missed that step.

### An evening tells what it told at home, and reading it changes nothing
- **Proved:** an evening has just the decisions, bends and passages that there were at home. Unfolding it changes none of them, and opens no other passage. Walking on from it starts with the same ones, folded.
- **Proved:** the code in a link can't open as a different evening, so long as it arrives unchanged. It has 36 characters and one more for each bend, and one that's cut short can't pass for a whole one.
- **Tested:** that every code does open, on generated evenings, and that one that breaks a rule or is too long doesn't.
- **Tested:** that the page shows the same words as at home, and that reading saves nothing, even if a choice is pressed.
- **Neither:** a link whose letters were changed on the way isn't always refused. An evening holds no prose, so a later version that edits the story edits it too.

### An outcome, or a control that has the focus, is in sight
- **Proved:** scrolling by the distance that's worked out puts it wholly in the clear part of the window, or else its first line at the top.
- **Tested,** in Chromium: measuring that part, and scrolling. That's tried on every choice in six windows, and on every control of a walk, an ending and an evening in three.

### The page
- **Tested:** under random clicks the page shows the words that the rules tell, each choice's button does what its label says, and all that a change of mind rewrites is marked, apart from that decision's own outcome. So are the other controls, the picture, two tabs at once and the layout in windows of 37 shapes.
- **Tested,** by comparing Chromium's pictures: forcing colors, light or dark, takes away no mark.
- **Checked at run time:** a saved walk is refused if it couldn't keep the rules, as when it has a bend for something never noticed, has noticed something never shown, has shown a bend that isn't there, or has left an unresolved matter behind. A kept or sent evening is checked by the same rules.

## Where the brief was silent
- The walker starts out avoiding the message, as the first sentence admits, so the very first attempt to skip ahead grows the lane.
- Once something is hurried past, it can only be decided at its newest bend, and the village goes on telling how it was passed.
- Reopening a phrase is only remembering. It doesn't move the walker, so it can't add a bend.
- Walking on from a sent evening doesn't keep it, but the copy is kept when it ends, as any walk is. Its inner passages are open, as if it had been read through and folded.
- A link offers **Keep this evening** even if it's kept already, which moves it to the top. Forgetting an evening doesn't stop its links from opening.
- An evening that only had room to be saved with the walk outlasts a reload, but is marked "Not saved" until it's saved in the list. An earlier version's sentence is never marked.
- An unsaved evening that's open when the page is reloaded leaves the list, but its address still opens it as if it had been sent.
- If the browser refuses to save that an evening is forgotten, it stays in the list.
- An earlier version's sentence stays beside a new evening with the same words. It doesn't open, so it can't be forgotten.
- If a spoiled walk had been home, and that evening can still be read, it's kept. An evening that can't be read stays in storage, and the reader is told until they dismiss the notice.
- Folding takes a moment, and any step in that time calls it off, even one in another tab.
- A tab that has missed another's steps, as when the browser had frozen it, catches up at the next click, and that click does nothing else to the walk.
- There's no limit on bends. The lane thins to fit them, though beyond about fifty they're hard to tell apart.

## The code
It's all in site/src, apart from the test of forced colors, which is in site/test.

| Files | What they have |
|-|-|
| matters, walk | What can be avoided and decided, and when the lane bends |
| outline, lines, telling | The tree of passages, the facts behind each line, and the words that result |
| reading, evening | What's open, and a walk as it stood at home |
| journal, shelf, link | The saved walk, the kept evenings, and the code in a link |
| story/ | The prose |
| rules/ | The proofs about summaries, reopening, and coming home and reading there. Those about bends are in walk and reading |
| session, visit, saving | The page's state: what's shown, the evening that's being read, and the browser's storage |
| sight | Scrolling things clear of the picture and the bar |
| app, prose, controls, ending, evening_list, visit_views, questions, sending, losses | The views, and the questions that they ask |
| picture/ | The lane's geometry and the drawings, whose colors are in site/paints.css |

It uses Stet's look, icons, dialog, toasts and tooltips. It leaves extra/tree_view, which draws rows where this needs phrases in running prose, and extra/zoomable, since the whole lane always fits the picture, which pans by itself on a phone.
