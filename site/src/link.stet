// An evening as a code that fits in an address. Links outlast the page that made them, so a change
// to the format, or to the order of the matters or the topics, needs a new version.
//
//   v                               the version
//   1002                            for each matter, the number of its choice, or 0
//   000000110110000000000000110000  for each topic, whether it had been opened
//   NM                              for each bend, its matter, in capitals if it had been opened
//   h                               home, so that no code is the start of another
import ./evening { Evening }
import ./matters { Choice, Matter }
import ./outline { Passage, Topic }
import ./reading { Reading }
import ./walk { Walk }

const max_bends_to_send = 200
const version: u8 = 'v'
const home: u8 = 'h'
const topics_at = 1 + Matter.all.size
const bends_at = topics_at + Topic.all.size

pub fn can_send(evening: Evening) -> Bool { evening.reading.walk.bends.size <= max_bends_to_send }

table bend_letter(matter: Matter, was_opened: Bool) -> u8 {
  :neighbor | false => 'n'
  :neighbor | true  => 'N'
  :dog      | false => 'd'
  :dog      | true  => 'D'
  :garden   | false => 'g'
  :garden   | true  => 'G'
  :message  | false => 'm'
  :message  | true  => 'M'
}

table choice_digit(choice: Choice?) -> u8 {
  none                                         => '0'
  :pick_pears or :whistle or :sign or :call    => '1'
  :ask or :sit or :save_seed or :listen        => '2'
  :mend_gate or :give or :leave_wild or :write => '3'
}

pub fn encode(evening: Evening) -> Text {
  claim result.size == 36 + evening.reading.walk.bends.size

  (walk, seen) = (evening.reading.walk, evening.reading.seen)
  var code = ""
  code.push(version)
  for matter in Matter.all { code.push(choice_digit(walk.decisions.get(matter))) }
  for topic in Topic.all {
    code.push(if seen.has(:topic(topic)) { '1' } else { '0' })
  }

  for number, matter in walk.bends { code.push(bend_letter(matter, seen.has(:bend(number)))) }
  code.push(home)
  code
}

pub fn decode(code: Str) -> Evening? {
  if code.size <= bends_at or code[0] != version or code[code.size - 1] != home { return none }
  var decisions = Map<Matter, Choice>(), seen = Set<Passage>(), bends = List<Matter>()
  for index, matter in Matter.all {
    digit = code[1 + index]
    if digit == '0' { continue }
    decisions[matter] = try matter.choices().first_where(choice => choice_digit(choice) == digit)
  }

  for index, topic in Topic.all {
    match code[topics_at + index] {
      '0' => {}
      '1' => seen.add(:topic(topic))
      else => return none
    }
  }

  for number, letter in code.bytes[bends_at..code.size - 1] {
    was_opened = letter is 'A'..='Z'
    bends.push(try Matter.all.first_where(matter => bend_letter(matter, was_opened) == letter))
    if was_opened { seen.add(:bend(number)) }
  }

  Evening.of(try Reading.of(try Walk.at_home(decisions, bends), seen))
}

// An address ends with "#kept=CODE" if it was opened from the list, and "#sent=CODE" in a link.
pub type Source = kept | sent
pub data Address { source: Source, evening: Evening? }

// This is none for a fragment that isn't even the start of either.
pub fn parse(fragment: Str) -> Address? {
  if fragment.is_empty() { return none }
  for source in Source.all {
    mark = "{source.name}="
    if fragment.strip_prefix(mark) is some(code) {
      return Address { source, evening: decode(code) }
    }

    if mark.starts_with(fragment) { return Address { source, evening: none } }
  }

  none
}
