import ./controls { Controls }
import ./prose { Story }

view Page() {
  <div class="page">
    <main>
      <header>
        <h1>"The Long Way Home"</h1>
      </header>
      <Story/>
      <Controls/>
    </main>
  </div>
}
