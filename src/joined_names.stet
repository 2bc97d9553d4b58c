// Refuses a speaker's name, such as "Ann Lee & Bo Chen", in which another speaker may be hidden.
must only panic explicitly

import unicode
import ./sheet { Sheet, tidied }
import ./spelling

const joining_marks = ",;&/+|•·・、\u{60c}\u{61b}"  // The last two are the Arabic , and ;
const joining_words = ["and", "with"]
const inner_marks = "'-._@"  // One name or address may have these inside it.

// A speaker's name, where it appears in talks.csv.
type Listing { name: Text, key: Text, line: Int }

// "Ann Lee, Bo Chen" reads as one speaker, who could then be set against a talk by "Ann Lee" or by
// "Ann Lee, Cy Okafor". So no speaker's name may mention a person who's in another's. `talks` is
// the text of talks.csv.
pub fn refuse(talks: Str) {
  var listings_by_person = Map<Text, List<Frozen<Listing>>>()
  Sheet.talks.each_row(talks, row => {
    for typed in row.list_as_typed("speakers") {
      listing = Frozen.of(Listing { name: tidied(typed), key: spelling.key(typed), line: row.line })
      var people = possible_people(typed)
      people.add(listing.key)
      for person in people { listings_by_person.get_or_insert(person, []).push(listing) }
    }
  })

  Sheet.talks.each_row(talks, row => {
    for typed in row.list_as_typed("speakers") {
      key = spelling.key(typed)
      for mention in possible_mentions(typed) {
        if mention == key { continue }  // The longer of the two names is the one to report.
        listings = listings_by_person.get(mention) else continue
        other = listings.first_where(listing => listing.key != key) else continue
        fail row.mistake(
          "\"{tidied(typed)}\" may have a speaker in common with \"{other.name}\" on line {other.line}. "
            + "Put a ; between people, and write anyone who's in both the same way. "
            + "If nobody is, write each person on one line, with only spaces inside their name"
        )
      }
    }
  })
}

// Returns the key of each person that the name may stand for, without any punctuation.
fn possible_people(name: Str) -> Set<Text> {
  Set.of(readings(name).flat_map(reading => parts(reading)).map(pieces => key_of(pieces)))
}

// Adds whatever else punctuation sets off. That needn't be a person: "Ann Lee (Acme)" may be the
// speaker "Ann Lee", but has nobody in common with "Bo Chen (Acme)".
fn possible_mentions(name: Str) -> Set<Text> {
  var mentions = possible_people(name)
  for reading in readings(name) {
    pieces = parts(reading).flat_map(part => copy part)
    mentions.extend(pieces)

    // Two pieces may be one name, in either order, as in "Lee, Ann".
    for at in 1..pieces.size {
      pair = pieces[at - 1..at + 1]
      mentions.extend([key_of(pair), key_of(pair.reversed())])
    }

    // "Ann (R and D)" is "Ann (R&D)" with other punctuation.
    mentions.add(key_of(pieces))
  }

  // A note may be a speaker's whole name, punctuation and all, as in "Ann Lee (AT&T)".
  for (note, _) in split_at_notes(spelling.plain(name)) {
    if note is some(inside) { mentions.add(spelling.key(inside)) }
  }

  mentions
}

// A line break may separate two people or just wrap one name, so it's read both ways.
fn readings(name: Str) -> List<Str> {
  [name] + unicode.split_where(name, c => c is '\t'..='\r' | '\u{85}' | '\u{2028}' | '\u{2029}')
}

// Splits a name at whatever joins two people, and each part into pieces at its other punctuation.
fn parts(name: Str) -> List<List<Text>> {
  var found = List<List<Text>>()
  for words in marked_words(name).split_where(word => is_joiner(word)) {
    pieces = words
      .split_where(word => word == "|")
      .map(piece => spelling.key(piece.join(" ")))
      .filter(piece => not piece.is_empty())
    if not pieces.is_empty() { found.push(pieces) }
  }

  found
}

fn is_joiner(word: Str) -> Bool { word == ";" or joining_words.has(word) }

// Returns the name's words, with a ; for a mark that joins people and a | for one that sets text
// off.
fn marked_words(name: Str) -> List<Text> {
  // The spaces stay, since brackets with one inside aren't a note.
  text = spelling.plain(name.replace(" w/", " /")).replace(" - ", " : ")
  var words = List<Text>()
  for (note, rest) in split_at_notes(text) {
    if note is some(inside) { words.extend([one_word(inside), "|"]) }
    words.extend(unicode.words(marked(rest)).map(word => "{word}"))
    words.push("|")
  }

  words
}

// Splits text at each opening bracket, into the note that it opens, if any, and the rest. A note
// has no space or other round bracket inside it.
fn split_at_notes(text: Str) -> List<(Str?, Str)> {
  var found = List<(Str?, Str)>()
  for stretch in text.split('(') {
    (inside, after) = stretch.cut(')')
    is_word = not inside.is_empty() and not inside.chars.any(c => c.is_space())
    found.push(
      if not found.is_empty() and is_word and after is some(rest) {
        (inside, rest)
      } else {
        (none, stretch)
      }
    )
  }

  found
}

// Leaves out a note's punctuation. The result is never empty and never a joiner, even for "(?)" or
// "(and)".
fn one_word(note: Str) -> Text {
  letters = unicode.split_where(note, c => unicode.is_punctuation_or_symbol(c)).join(" ")
  if letters.is_blank() { "()" } else { " {letters} " }
}

fn marked(stretch: Str) -> Text {
  var text = ""
  for c in stretch.chars {
    if joining_marks.chars.has(c) {
      text.add(" ; ")
    } else if inner_marks.chars.has(c) {
      text.push(' ')
    } else if unicode.is_punctuation_or_symbol(c) {
      text.add(" | ")
    } else {
      text.push_char(c)
    }
  }

  text
}

fn key_of(pieces: [Text]) -> Text { spelling.key(pieces.join(" ")) }
