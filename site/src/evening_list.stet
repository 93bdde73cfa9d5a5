// The list of kept evenings.
import ./shelf { Entry }

pub view EveningList(entries: [Entry]) {
  <ul class="evenings">
    for index, entry in entries key index {
      <li>
        match entry {
          :evening(evening) => {
            <span class="sentence">{evening.sentence()}</span>
            <small>{evening.tally()}</small>
          }
          :sentence(sentence) => <span class="sentence">{sentence}</span>
        }
      </li>
    }
  </ul>
}
