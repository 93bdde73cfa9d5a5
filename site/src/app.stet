import widgets/dialog
import widgets/toasts
import widgets/tooltips
import ./controls { Controls }
import ./ending { Beginning, Ending }
import ./losses { Losses }
import ./picture/scene { Scene }
import ./prose { Story, Synopsis }
import ./session

view Page() {
  <div class="page">
    <main>
      <header>
        <h1>"The Long Way Home"</h1>
        if not session.reading.seen.is_empty() and not session.is_ended {
          <button class="ghost small" on.click={confirm_start_over()}>"Start over"</button>
        }
      </header>
      <Losses/>
      <div class="sheet" id="sheet" tabindex="-1">
        if session.is_ended { <Beginning/> }
        <Story/>
        if session.is_ended { <Ending/> }
      </div>
      <Controls/>
    </main>
    <aside class="picture">
      <Scene/>
      if not session.reading.is_folded() { <Synopsis/> }
    </aside>
    <tooltips.Tooltips/>
    <toasts.ToastList/>
    <dialog.ConfirmDialog/>
  </div>
}

action confirm_start_over() {
  skip if running

  if await dialog.confirm(
    "Go back to the bus stop?",
    detail: "What you have opened and decided on this walk will be forgotten.",
    accept: "Go back",
    decline: "Keep walking",
  ) {
    session.start_over()
  }
}
