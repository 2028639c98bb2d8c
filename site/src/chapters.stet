// The five journeys that an alphabet has to make. The places are real, and the scribes are not.
import json { Json }
import ./alphabet { Alphabet }
import ./message { Message }
import ./scribes { Habit }
import ./things { Thing }
import ./trial { hand_down, read_as, score }

pub data Scribe { key name: Text, habit: Habit }
Scribe is Json

pub data Chapter {
  key place: Text,
  date: Text,
  story: Text,
  hint: Text,
  scribes: List<Scribe>,
  message: Message,
}

// The things whose signs the chapter needs.
pub fn Chapter.things(self) -> List<Thing> {
  claim every thing: Thing {
    result.has(thing) == @message.phrases.any(it => it.thing == thing)
  }

  // A sign that was listed twice would tie with itself.
  claim result.all_distinct(thing => thing)

  Thing.all.filter(thing => @message.signs().has(thing))
}

pub fn Chapter.habits(self) -> List<Habit> { @scribes.map(it => it.habit) }

pub fn Chapter.full_marks(self) -> Int { @message.phrases.size }

pub fn Chapter.is_won_by(self, signs: Alphabet) -> Bool {
  claim result
    == (hand_down(signs, @things(), @habits()) is some(lineages)
      and every phrase in @message.phrases { read_as(lineages, phrase.thing) == phrase.thing })

  lineages = hand_down(signs, @things(), @habits()) else return false
  score(lineages, @message.signs()) == @full_marks()
}

fn scribe(name: Str, habit: Habit) -> Scribe { Scribe { name, habit } }

pub const chapters: List<Chapter> = [
  Chapter {
    place: "Sinai",
    date: "1850 BC",
    story: "Turquoise miners scratch your signs on the rock, between shifts.",
    hint: "Details go first. Give each sign a different outline, made of a few long, sharp turns.",
    scribes: [
      scribe("Khebded", :drops_corners(200)),
      scribe("Shema", :straightens(60)),
      scribe("Abi", :tilts(30)),
    ],
    message: Message(
      "Lead the [ox] from the [house] to the [water], then carry [water] to the [house]."
    ),
  },
  Chapter {
    place: "Byblos",
    date: "1000 BC",
    story: "Papyrus is dear, and the palace clerks are paid by the letter.",
    hint: "Anything long and thin ends up looking like water. Make the snake tall as well as wide.",
    scribes: [
      scribe("Ahiram", :straightens(60)),
      scribe("Batnoam", :drops_corners(300)),
      scribe("Ittobaal", :tilts(-25)),
    ],
    message: Message(
      "A [snake] is in the [house]! Put the [ox] in the [water], and keep the [snake] off the [ox]."
    ),
  },
  Chapter {
    place: "Tyre",
    date: "900 BC",
    story: "Traders copy the cargo lists at sea, while the deck rolls one way and then the other.",
    hint: "A stroke's two ends are never dropped, so spend them where they matter most.",
    scribes: [
      scribe("Hanno", :tilts(25)),
      scribe("Elissa", :drops_corners(250)),
      scribe("Mattan", :straightens(90)),
      scribe("Hiram", :tilts(-45)),
    ],
    message: Message(
      "Keep an [eye] on the [ox], an [eye] on the [house], and the [snake] out of the [water] that the [ox] drinks."
    ),
  },
  Chapter {
    place: "Euboea",
    date: "750 BC",
    story: "The Greeks borrow your signs, but can't agree which way a line of writing should run.",
    hint: "A sign that looks the same in a mirror has nothing to fear. Try crossing the snake over itself.",
    scribes: [
      scribe("Nestor", :drops_corners(200)),
      scribe("Kadmos", :mirrors),
      scribe("Tataie", :straightens(60)),
      scribe("Glaukos", :drops_corners(300)),
    ],
    message: Message(
      "The giant with one [eye] has a [snake] at his [house]. Cross the [water], blind the [eye], dodge the [snake] and take the [ox]."
    ),
  },
  Chapter {
    place: "Rome",
    date: "AD 100",
    story: "Etruscans, then Romans, then a mason who is late for the games.",
    hint: "Two flips cancel out, but they reverse the tilt between them. Keep every side over 3 squares.",
    scribes: [
      scribe("Larth", :drops_corners(150)),
      scribe("Tanaquil", :mirrors),
      scribe("Vel", :tilts(25)),
      scribe("Livia", :straightens(80)),
      scribe("Marcus", :mirrors),
      scribe("Felix", :drops_corners(300)),
    ],
    message: Message(
      "Lend a [hand] at my [house]. Pour the [water], wash the [ox], look the [snake] in the [eye], and keep your [hand] out of the [snake]."
    ),
  },
]
