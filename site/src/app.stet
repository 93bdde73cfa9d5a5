import widgets/dialog
import widgets/toasts
import widgets/tooltips
import ./controls { Controls, VisitControls }
import ./ending { Beginning, Ending }
import ./evening_list { Evenings }
import ./losses { Losses }
import ./picture/scene { Scene }
import ./prose { Story, Synopsis }
import ./questions
import ./saving
import ./session
import ./shelf { Shelf }
import ./sight { Layout, Measured }
import ./visit
import ./visit_views { Visit }

with Layout = Measured {}

// Nothing on the page forgets an evening without asking, including a button that's added later.
claim before Shelf.forget { dialog.confirm returned true }

view Page() {
  <div class="page" class.visiting={visit.is_on} on.focusin={sight.after_focus()}>
    <main>
      <header>
        <h1>"The Long Way Home"</h1>
        if not saving.listed.is_empty() { <Evenings/> }
        if not visit.is_on and not session.reading.seen.is_empty() and not session.is_ended {
          <button class="ghost small" on.click={questions.confirm_start_over()}>
            "Start over"
          </button>
        }
      </header>
      <Losses/>
      <div class="sheet" id="sheet" tabindex="-1">
        if visit.is_on {
          <Visit/>
        } else {
          if session.is_ended { <Beginning/> }
          <Story/>
          if session.is_ended { <Ending/> }
        }
      </div>
      if visit.is_on { <VisitControls/> } else { <Controls/> }
    </main>
    <aside class="picture">
      <Scene key={visit.is_on}/>
      if not session.reading.is_folded() { <Synopsis/> }
    </aside>
    <tooltips.Tooltips/>
    <toasts.ToastList/>
    <dialog.ConfirmDialog/>
  </div>
}
