// Loads inputs from JSON, as a shop's program would. A field can be left out there just when it can
// be left out of a program.

import json { Json }

data SavedDie is Json { die: Die }

test "a saved die doesn't load without its width, though that may be 0" {
  expect json.decode<SavedDie>(`{"die":{"opening":16000,"clearance":2000}}`) fails json.Error {
    path: "die.width",
    ..,
  }

  expect json.decode<SavedDie>(`{"die":{"opening":16000,"clearance":2000,"width":0}}`).die
    == Die { opening: 16_000, clearance: 2_000, width: 0 }
}
