import ./spelling { read_alphabet, spell }

const level = "water.100.560.900.560"
const reversed = "water.900.560.100.560"

fn after_links(own: Str, links: [Str]) -> Folio {
  var folio = Folio(read_alphabet(own), Alphabet())
  for link in links { folio.adopt(read_alphabet(link)) }
  folio
}

expect spell(after_links(level, [level]).kept) == ""
expect spell(after_links(level, ["ox.170.140.500.860.830.140"]).kept) == ""
expect spell(after_links(level, [reversed, level]).kept) == level
expect spell(after_links("", [level, reversed]).kept) == level

test "a stroke that's refused leaves the kept sign on offer" {
  var folio = after_links(level, [reversed])
  expect not folio.set(:water, Thing.ox.picture())
  folio.bring_back()
  expect spell(folio.alphabet) == level
}
