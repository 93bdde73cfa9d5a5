// What's shown around the sentence once the story has been folded at home.
import icons { Icon }
import ./evening { Evening }
import ./evening_list { EveningList }
import ./saving
import ./sending { CopyLink, CopySentence }
import ./session
import ./telling { sentence }
import ./visit
import ./walk { Walk }

pub view Beginning() {
  <section class="beginning">
    <h2>"You set out with"</h2>
    <p>{sentence(Walk())}</p>
    <h2 id="ending" tabindex="-1">"and came home with"</h2>
  </section>
}

pub view Ending() {
  tonight = Evening.of(session.reading) else return
  others = saving.listed.filter(entry => not entry.holds(tonight))

  <section class="ending">
    <p class="tally">{tonight.tally()}</p>
    <div class="row actions">
      <CopySentence evening={tonight}/>
      <CopyLink evening={tonight}/>
      <button on.click={session.take_step(:start_over)}>
        <Icon name={icons.rotate_ccw}/>
        "Walk it again"
      </button>
    </div>
    if not others.is_empty() {
      <h2>"On other evenings"</h2>
      <EveningList entries={others} on.open={visit.open(value)}/>
    }
  </section>
}
