// The reader, who has the originals to go by, and one worn sign at a time.
import ./shape { Shape, likeness }

// `likenesses` has a figure for each original, and `choice` is the position of the one that the
// sign was taken for. It's none if the sign is unreadable.
pub type Reading { pub readonly likenesses: List<Int>, pub readonly choice: Int? }
  claim if @choice is some(chosen) { 0 <= chosen < @likenesses.size }
  claim every i in 0..@likenesses.size { (@choice == i) == stands_out(@likenesses, i) }

spec fn stands_out(likenesses: [Int], chosen: Int) -> Bool {
  every i in 0..likenesses.size { i == chosen or likenesses[i] < likenesses[chosen] }
}

// The reader is given only shapes, so can't know what was meant, or guess it from the message.
pub fn read_sign(worn: Shape, originals: [Shape]) -> Reading {
  claim result.likenesses == originals.map(original => likeness(worn, original))

  // The reader never guesses between two originals that look the same.
  claim every i in 0..originals.size {
    every j in 0..originals.size {
      if i != j and identical(originals[i], originals[j]) { result.choice != i }
    }
  }

  likenesses = originals.map(original => likeness(worn, original))
  Reading { choice: sole_highest(likenesses), likenesses }
}

fn sole_highest(likenesses: [Int]) -> Int? {
  highest = try likenesses.max()
  first = try likenesses.find(highest)
  if likenesses.find_last(highest) == first { first } else { none }
}

// Whether no other original is more like the worn sign than this one. In a tie, several are.
pub fn Reading.is_closest(self, original: Int) -> Bool {
  require 0 <= original < @likenesses.size

  // The page marks the chosen original alone, and an unreadable sign always has a rival to show.
  claim if @choice is some(chosen) { result == (original == chosen) }
  claim if @choice is none and result {
    any rival in 0..@likenesses.size {
      rival != original and @likenesses[rival] == @likenesses[original]
    }
  }

  claim result == (@likenesses.max() == @likenesses[original])

  @likenesses.all(other => other <= @likenesses[original])
}

// How far an original is ahead of the closest of the others. It's negative if that one is closer.
pub fn Reading.margin_of(self, original: Int) -> Int {
  require 0 <= original < @likenesses.size and @likenesses.size >= 2
  claim every rival, figure in @likenesses {
    rival == original or result <= @likenesses[original] - figure
  }

  claim any rival, figure in @likenesses {
    rival != original and result == @likenesses[original] - figure
  }

  // A margin never looks good for a sign that's lost, or bad for one that's read.
  claim (result > 0) == (@choice == original)
  claim if result == 0 { @choice is none }

  prove if @choice is some(chosen) { stands_out(@likenesses, chosen) }
  var rivals = @likenesses
  rivals.remove(original)
  @likenesses[original] - (rivals.max() else panic("an original has no rival"))
}
