import ./sketches { fabric_of }

fn whole_in(lines: [Str]) -> List<Pattern> {
  fabric = fabric_of(lines)
  all_motifs.filter(motif => motif.is_whole(fabric)).map(motif => motif.pattern)
}

test "each pattern is found, up against either edge" {
  expect whole_in(["rorooooyo", "rrroooyyy", "oroooooyo"]) == [:heart, :star]
  expect whole_in(["bobogoo<>", "obogggo<>"]) == [:gull, :fir, :rope]
}

test "a pattern doesn't count upside down, in another color or with its cables staggered" {
  expect whole_in(["obogggo<>", "bobogo<>o"]).is_empty()
  expect whole_in(["gogoboooo", "ogobbbooo"]).is_empty()
}

test "every pattern has every place that it fits" {
  expect Pattern.all.map(pattern => all_motifs.count(motif => motif.pattern == pattern))
    == [7 * 8, 7 * 8, 8 * 9, 7 * 9, 7 * 9]
}
