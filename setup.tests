// Loads inputs from JSON, as a shop's program would. A field can be left out there just when it can
// be left out of a program.

import json { Json }

data SavedDie is Json { die: Die }

test "a saved die doesn't load without its width, though that may be 0" {
  expect json.decode<SavedDie>(`{"die":{"opening":16000,"clearance":2000}}`) fails json.Error {
    path: "die.width",
    ..,
  }

  expect json.decode<SavedDie>(`{"die":{"opening":16000,"clearance":2000,"width":0}}`).die
    == Die { opening: 16_000, clearance: 2_000, width: 0 }
}

data SavedJob is Json {
  gauge: Backgauge,
  die: Die,
  blank: Blank,
  profile: Profile,
  steps: List<Step>,
}

// Each tree that has one member taken out, at any depth, with that member's name.
fn with_one_missing(tree: json.Tree) -> List<(Text, json.Tree)> {
  var found = List<(Text, json.Tree)>()
  match tree {
    :list(items) => for i, item in items {
      for (name, smaller) in with_one_missing(item) {
        var edited = copy items
        edited[i] = smaller
        found.push((name, :list(edited)))
      }
    }
    :object(members) => for i, key in members.names {
      var edited = copy tree
      _ = edited.remove(key)
      found.push((key, edited))
      for (name, smaller) in with_one_missing(members.values[i]) {
        _ = edited.put(key, smaller)
        found.push((name, edited))
      }
    }
    else => {}
  }

  found
}

// A default for a size that every machine, die or part has would be a silent guess.
test "a job may only leave out what a real one may not have" {
  profile = z_section()
  steps = making([0, 1], last_facing: :b)
  job = SavedJob { gauge: shop_gauge, die: shop_die, blank: fold(profile, steps), profile, steps }
  optional = with_one_missing(json.decode<json.Tree>(json.encode(job)))
    .filter(((_, tree)) => json.try_decode<SavedJob>(tree.json()) is not none)
    .map(((name, _)) => name)
  expect Set.of(optional).keys().sorted()
    == ["correction", "edge_height", "finger_gap", "outline", "ram_waits", "sag"]
}
