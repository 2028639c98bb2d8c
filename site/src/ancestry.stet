// What really became of each picture: a Phoenician letter, and then one of ours.
import ./glyph { Glyph }
import ./things { Thing }

// `outline` is a sketch of the Phoenician letter, as a path in a box of 100.
data Heir { name: Text, outline: Text, letter: Text }

table heir_of(thing: Thing) -> Heir {
  :ox    => Heir { name: "alep", outline: "M82 24 18 50 82 72 M52 14 62 86", letter: "A" }
  :house => Heir { name: "bet", outline: "M64 46 32 36 62 14 66 66 30 86", letter: "B" }
  :water => Heir { name: "mem", outline: "M18 22 28 42 44 22 56 42 76 18 70 62 56 86", letter: "M" }
  :snake => Heir { name: "nun", outline: "M42 14 32 42 66 32 56 70 44 86", letter: "N" }
  :eye   => Heir { name: "ayin", outline: "M50 26 a24 24 0 1 0 0.1 0", letter: "O" }
  :hand  => Heir { name: "kap", outline: "M72 14 48 86 M26 24 62 44 50 14", letter: "K" }
}

pub view Ancestry(thing: Thing) {
  live heir = heir_of(thing)

  <figure class="ancestry">
    <Glyph stroke={thing.picture()}/>
    <span aria-hidden="true">"→"</span>
    <svg class="papyrus" viewBox="0 0 100 100" aria-hidden="true"><path d={@heir.outline}/></svg>
    <span aria-hidden="true">"→"</span>
    <svg class="papyrus" viewBox="0 0 100 100" aria-hidden="true">
      <text x="50" y="76">{@heir.letter}</text>
    </svg>
    <figcaption>
      "{thing.title}, then Phoenician " <i>{@heir.name}</i> ", then {@heir.letter}"
    </figcaption>
  </figure>
}
