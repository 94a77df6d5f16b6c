import ./grid { Grid }

test "a grid that's too tall or too wide for one sheet is divided among several" {
  (drops, rises, wanted) = each((641, 33, 2), (641, 65, 1), (320, 97, 1), (2, 10_241, 1))
  rules = Grid {
    drop_above: List.filled_by(drops, at => u16(at)),
    patience: List.filled_by(rises, at => u16(1 + at)),
  }.rules()

  sheets = sheets_of(rules, wanted)
  expect sheets.size > 1 and sheets.all(sheet => sheet.strips.size <= max_strips)
  expect sheets[0].strips.any(strip => strip.links.size > 0)
  expect sheets.flat_map(sheet => sheet.places.map(place => place.rule)).sorted()
    == List<Size>.filled_by(rules.size, at => at)
}
