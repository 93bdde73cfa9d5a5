// An evening as a code that fits in an address. Links outlast the page that made them, so a change
// to the format, or to the order of the matters or the topics, needs a new version.
//
//   v                               the version
//   1002                            for each matter, the number of its choice, or 0
//   000000110110000000000000110000  for each topic, whether it had been opened
//   NM                              for each bend, its matter, in capitals if it had been opened
//   h                               home, so that no code is the start of another
import ./evening { Evening }
import ./matters { Choice, Matter }
import ./outline { Passage, Topic }
import ./reading { Reading }
import ./walk { Walk }

const max_bends_to_send = 200
const version: u8 = 'v'
const home: u8 = 'h'
const topics_at = 1 + Matter.all.size
const bends_at = topics_at + Topic.all.size

pub fn can_send(evening: Evening) -> Bool { evening.reading.walk.bends.size <= max_bends_to_send }

table bend_letter(matter: Matter, was_opened: Bool) -> u8 {
  :neighbor | false => 'n'
  :neighbor | true  => 'N'
  :dog      | false => 'd'
  :dog      | true  => 'D'
  :garden   | false => 'g'
  :garden   | true  => 'G'
  :message  | false => 'm'
  :message  | true  => 'M'
}

table choice_digit(choice: Choice?) -> u8 {
  none                                         => '0'
  :pick_pears or :whistle or :sign or :call    => '1'
  :ask or :sit or :save_seed or :listen        => '2'
  :mend_gate or :give or :leave_wild or :write => '3'
}

spec fn spells(code: [u8], evening: Evening) -> Bool {
  (walk, seen) = (evening.reading.walk, evening.reading.seen)
  code.size == bends_at + walk.bends.size + 1
    and (every index, matter in Matter.all {
      code[1 + index] == choice_digit(walk.decisions.get(matter))
    })
    and (every index, topic in Topic.all {
      (code[topics_at + index] == '1') == seen.has(:topic(topic))
    })
    and every number, matter in walk.bends {
      code[bends_at + number] == bend_letter(matter, seen.has(:bend(number)))
    }
}

// A link can't open as any evening but the one that was sent.
pub proof fn a_code_spells_one_evening(code: [u8], sent: Evening, opened: Evening) {
  require spells(code, sent) and spells(code, opened)
  claim every matter: Matter {
    opened.reading.walk.decisions.get(matter) == sent.reading.walk.decisions.get(matter)
  }

  claim opened.reading.walk.bends == sent.reading.walk.bends
  claim every passage: Passage {
    opened.reading.seen.has(passage) == sent.reading.seen.has(passage)
  }

  prove every topic: Topic { Topic.all[Int(topic)] == topic }
  prove every topic: Topic {
    opened.reading.seen.has(:topic(topic)) == sent.reading.seen.has(:topic(topic))
  }

  prove every number: Size {
    opened.reading.seen.has(:bend(number)) == sent.reading.seen.has(:bend(number))
  } by {
    if number < sent.reading.walk.bends.size {
      prove (code[bends_at + number] <= 'Z') == sent.reading.seen.has(:bend(number))
      prove (code[bends_at + number] <= 'Z') == opened.reading.seen.has(:bend(number))
    }
  }
}

pub fn encode(evening: Evening) -> Text {
  claim spells(result.bytes, evening)

  // So no part of a code is taken for a whole one.
  claim every at in 0..result.size - 1 { result[at] != home }
  claim result.size == 36 + evening.reading.walk.bends.size

  (walk, seen) = (evening.reading.walk, evening.reading.seen)
  var code = ""
  code.push(version)
  for matter in Matter.all { code.push(choice_digit(walk.decisions.get(matter))) }
  for topic in Topic.all {
    code.push(if seen.has(:topic(topic)) { '1' } else { '0' })
  }

  for number, matter in walk.bends { code.push(bend_letter(matter, seen.has(:bend(number)))) }
  code.push(home)
  code
}

pub fn decode(code: Str) -> Evening? {
  claim if result is some(evening) { spells(code.bytes, evening) and code[code.size - 1] == home }

  if code.size <= bends_at or code[0] != version or code[code.size - 1] != home { return none }
  var decisions = Map<Matter, Choice>(), seen = Set<Passage>(), bends = List<Matter>()
  for index, matter in Matter.all {
    invariant every at, other in Matter.all {
      choice_digit(decisions.get(other)) == (if at < index { code[1 + at] } else { '0' })
    }

    digit = code[1 + index]
    if digit == '0' { continue }
    decisions[matter] = try matter.choices().first_where(choice => choice_digit(choice) == digit)
  }

  for index, topic in Topic.all {
    invariant every at, other in Topic.all {
      seen.has(:topic(other)) == (at < index and code[topics_at + at] == '1')
    }

    match code[topics_at + index] {
      '0' => {}
      '1' => seen.add(:topic(topic))
      else => return none
    }
  }

  for number, letter in code.bytes[bends_at..code.size - 1] {
    invariant every at, topic in Topic.all {
      seen.has(:topic(topic)) == (code[topics_at + at] == '1')
    }

    invariant bends.size == number and every at: Size { at < number or not seen.has(:bend(at)) }
    invariant every at, matter in bends {
      code[bends_at + at] == bend_letter(matter, seen.has(:bend(at)))
    }

    was_opened = letter is 'A'..='Z'
    bends.push(try Matter.all.first_where(matter => bend_letter(matter, was_opened) == letter))
    if was_opened { seen.add(:bend(number)) }
  }

  Evening.of(try Reading.of(try Walk.at_home(decisions, bends), seen))
}

// An address ends with "#kept=CODE" if it was opened from the list, and "#sent=CODE" in a link.
pub table Source | word: Str {
  list           | "kept"
  link           | "sent"
}

pub data Address { source: Source, evening: Evening? }

// This is none for a fragment that isn't even the start of either.
pub fn parse(fragment: Str) -> Address? {
  if fragment.is_empty() { return none }
  for source in Source.all {
    mark = "{source.word}="
    if fragment.strip_prefix(mark) is some(code) {
      return Address { source, evening: decode(code) }
    }

    if mark.starts_with(fragment) { return Address { source, evening: none } }
  }

  none
}
