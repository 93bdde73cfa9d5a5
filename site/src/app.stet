import widgets/tooltips
import ./controls { Controls }
import ./picture/scene { Scene }
import ./prose { Story }

view Page() {
  <div class="page">
    <main>
      <header>
        <h1>"The Long Way Home"</h1>
      </header>
      <Story/>
      <Controls/>
    </main>
    <aside class="picture"><Scene/></aside>
    <tooltips.Tooltips/>
  </div>
}
