// A message for the reader. Its nouns are written in the player's signs, and the rest in words.
import ./things { Thing }

// A sign, and the words that lead up to it.
pub data Phrase { words: Text, thing: Thing }
pub data Message { phrases: List<Phrase>, ending: Text }

// Reads a text such as "Feed the [ox].", which has each sign's name in brackets.
pub fn Message.new(text: Str) -> Message {
  parts = text.split('[').list()
  var phrases = List<Phrase>(), words: Text = parts[0]
  for part in parts[1..] {
    (name, some(rest)) = part.cut(']') else panic("a bracket in a message isn't closed")
    thing = Thing.from_name(name) else panic("a message names a thing that has no sign")
    phrases.push(Phrase { words, thing })
    words = rest
  }

  Message { phrases, ending: words }
}

pub fn Message.signs(self) -> List<Thing> { @phrases.map(phrase => phrase.thing) }

expect Message("Lead the [ox] to [water].").signs() == [:ox, :water]

expect Message("Lead the [ox] to [water].") == Message {
  phrases: [Phrase { words: "Lead the ", thing: :ox }, Phrase { words: " to ", thing: :water }],
  ending: ".",
}
