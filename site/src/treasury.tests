import ./rehearsal { pause_before }
import ./thieves { climbed, hoarded, played, waited_out }

test "only an escape from the Hoard is a haul" {
  expect haul_of(climbed(hoarded(44))) == some(Haul { treasures: 2, time: 39_220 })
  expect haul_of(hoarded(44)) is none and haul_of(hoarded(132)) is none
  expect haul_of(waited_out(hoarded(45))) is none
  expect haul_of(played(:spoon, pause_before)) is none
}

test "every haul adds its gold, and is the best if it has more treasures, or as many in less time" {
  var treasury = Treasury()
  for (treasures, time, total, is_new_best) in [
    (1, 18_480, 10, true),
    (2, 39_220, 40, true),
    (2, 39_220, 70, false),
    (2, 31_620, 100, true),
    (1, 5000, 110, false),
    (2, 31_630, 140, false),
  ] {
    expect treasury.add(Haul { treasures, time }) == Receipt { total, is_new_best }
  }

  expect json.encode(treasury) == `{"total":140,"best":{"treasures":2,"time":31620}}`
}
