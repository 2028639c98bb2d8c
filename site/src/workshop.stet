// A line of scribes that the player puts together.
import json { Json }
import ./alphabet { Alphabet }
import ./chapters { Chapter, Scribe, chapters }
import ./message { Message }
import ./scribes { Habit }
import ./things { Thing, in_a_list }

// Each can be hired once, which is what limits the length of the line.
const names: List<Text> = ["Ani", "Baruch", "Cassia", "Dudu", "Ezra", "Fabia", "Gaius", "Huy"]

// These four wear the old picture of the ox down to something like an A.
pub const first_hires: List<Scribe> = [
  Scribe { name: "Ani", habit: :drops_corners(200) },
  Scribe { name: "Baruch", habit: :straightens(60) },
  Scribe { name: "Cassia", habit: :tilts(90) },
  Scribe { name: "Dudu", habit: :tilts(90) },
]

// The line as the browser keeps it. One that the workshop couldn't have made isn't read.
pub data Crew { scribes: List<Scribe> }
  where Set.of(scribes.map(it => it.name)).size == scribes.size
    and scribes.all(it => is_for_hire(it))

Crew is Json

fn is_for_hire(scribe: Scribe) -> Bool {
  if dial_for(scribe.habit) is some(dial) and not (dial.low <= dial.value <= dial.high) {
    return false
  }

  names.has(scribe.name)
}

pub fn next_name(line: [Scribe]) -> Text? {
  names.first_where(name => not line.any(scribe => scribe.name == name))
}

// Its message has the first chapter's signs, and any others that have been drawn.
pub fn own_chapter(line: [Scribe], drawn: Alphabet) -> Chapter {
  listed = Thing.all.filter(thing => chapters[0].things().has(thing) or drawn.signs.has(thing))
  items = listed.map(thing => "the [{thing.name}]")

  Chapter {
    place: "Your workshop",
    date: "today",
    story: if line == first_hires {
      "Hire any scribes you like. The first four turn the old ox into something like an A."
    } else {
      "Hire any scribes you like."
    },
    hint: "The reader never turns the page, so a large tilt defeats most signs.",
    scribes: line.list(),
    message: Message("For sale: {in_a_list(items)}."),
  }
}

// The slider that sets how strong a habit is.
pub data Dial { value: Int, low: Int, high: Int, step: Int }

pub fn dial_for(habit: Habit) -> Dial? {
  match habit {
    :drops_corners(value) => Dial { value, low: 50, high: 600, step: 10 }
    :straightens(value) => Dial { value, low: 10, high: 150, step: 5 }
    :tilts(value) => Dial { value, low: -90, high: 90, step: 5 }
    :mirrors => none
    :trims(value) => Dial { value, low: 200, high: 900, step: 50 }
  }
}

pub fn turned_to(habit: Habit, value: Int) -> Habit {
  match habit {
    :drops_corners(_) => :drops_corners(value)
    :straightens(_) => :straightens(value)
    :tilts(_) => :tilts(value)
    :mirrors => :mirrors
    :trims(_) => :trims(value)
  }
}
