import widgets/dialog
import widgets/toasts
import widgets/tooltips
import ./controls { Controls, VisitControls }
import ./ending { Beginning, Ending }
import ./evening_list { Evenings }
import ./losses { Losses }
import ./picture/scene { Scene }
import ./prose { Story, Synopsis }
import ./questions
import ./saving
import ./session
import ./shelf { Shelf }
import ./sight { Layout, Measured }
import ./visit_views { RefusedLink, Visit }
import ./walking

with Layout = Measured {}

// Nothing on the page forgets an evening without asking, including a button that's added later.
claim before Shelf.forget { dialog.confirm returned true }

view Page() {
  <div class="page" class.visiting={not session.is_walking} on.focusin={sight.after_focus()}>
    <main>
      <header>
        <h1>"The Long Way Home"</h1>
        if not saving.listed.is_empty() { <Evenings/> }
        if session.is_walking and walking.has_begun and not walking.is_ended {
          <button class="ghost small" on.click={questions.confirm_start_over()}>
            "Start over"
          </button>
        }
      </header>
      <Losses/>
      <div class="sheet" id="sheet" tabindex="-1">
        match session.shown {
          :walk => {
            if walking.is_ended { <Beginning/> }
            <Story is_ended={walking.is_ended}/>
            if walking.is_ended { <Ending/> }
          }
          :evening(evening) => <Visit evening={evening}/>
          :refused_link => <RefusedLink/>
        }
      </div>
      if session.is_walking { <Controls/> } else { <VisitControls/> }
    </main>
    <aside class="picture">
      <Scene key={session.is_walking}/>
      if not session.reading.is_folded() { <Synopsis/> }
    </aside>
    <tooltips.Tooltips/>
    <toasts.ToastList/>
    <dialog.ConfirmDialog/>
  </div>
}
