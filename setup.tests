import bytes { Bytes }
import codec
import json { Json }

test "a size or a position can be anything up to a kilometre, and no more" {
  expect Length.of(each(1, 1_000_000_000)) is not none
  expect Length.of(each(0, 1_000_000_001)) is none
  expect Distance.of(each(0, 1_000_000_000)) is not none
  expect Distance.of(each(-1, 1_000_000_001)) is none
  expect Coordinate.of(each(-1_000_000_000, 1_000_000_000)) is not none
  expect Coordinate.of(each(-1_000_000_001, 1_000_000_001)) is none
}

// Inputs that are saved and loaded, as a shop's program would. A field can be left out of JSON just
// when it can be left out of a program.

data SavedDie is Json { die: Die }

test "a saved die doesn't load without its width, though that may be 0" {
  expect json.decode<SavedDie>(`{"die":{"opening":16000,"clearance":2000}}`) fails json.Error {
    path: "die.width",
    ..,
  }

  expect json.decode<SavedDie>(`{"die":{"opening":16000,"clearance":2000,"width":0}}`).die
    == Die { opening: 16_000, clearance: 2_000, width: 0 }
}

data SavedJob is Json {
  gauge: Backgauge,
  die: Die,
  blank: Blank,
  profile: Profile,
  steps: List<Step>,
}

// Each tree that has one member taken out, at any depth, with that member's name.
fn with_one_missing(tree: json.Tree) -> List<(Text, json.Tree)> {
  var found = List<(Text, json.Tree)>()
  match tree {
    :list(items) => for i, item in items {
      for (name, smaller) in with_one_missing(item) {
        var edited = copy items
        edited[i] = smaller
        found.push((name, :list(edited)))
      }
    }
    :object(members) => for i, key in members.names {
      var edited = copy tree
      _ = edited.remove(key)
      found.push((key, edited))
      for (name, smaller) in with_one_missing(members.values[i]) {
        _ = edited.put(key, smaller)
        found.push((name, edited))
      }
    }
    else => {}
  }

  found
}

// A default for a size that every machine, die or part has would be a silent guess.
test "a job may only leave out what a real one may not have" {
  profile = z_section()
  steps = making([0, 1], last_facing: :b)
  job = SavedJob { gauge: shop_gauge, die: shop_die, blank: fold(profile, steps), profile, steps }
  optional = with_one_missing(json.decode<json.Tree>(json.encode(job)))
    .filter(((_, tree)) => json.try_decode<SavedJob>(tree.json()) is not none)
    .map(((name, _)) => name)
  expect Set.of(optional).keys().sorted()
    == ["correction", "edge_height", "finger_gap", "outline", "ram_waits", "sag"]
}

data SavedBlank is Json, Bytes { blank: Blank }

test "a folded blank can be saved, loaded and then given another correction" {
  // This correction takes the Z's hanging flange into the die.
  steps = making([0, 1], last_facing: :b, correction: 150)
  saved = SavedBlank { blank: fold(z_section(), steps) }
  expect bytes.try_decode<SavedBlank>(bytes.encode(saved)) == saved
  var blank = json.decode<SavedBlank>(json.encode(saved)).blank
  expect plan(shop_gauge, shop_die, blank)[1] == :refused(:part_hits_die)
  blank.bends[1].correction = 0
  expect plan(shop_gauge, shop_die, blank)[1] is :two_fingers(_, _)
}

// These were written for that Z by the version whose outlines included the correction.
test "a blank whose outlines only hold for one correction doesn't load" {
  as_json = `{"blank":{"thickness":2000,"bends":[{"flange_length":38200,`
    + `"edge":{"min":425000,"max":825000},"edge_height":0,"sag":0,"ram_waits":false,`
    + `"correction":150,"outline":{"swing":0,"shortest_leg":30050,"nearest_hanging":29850,`
    + `"folds_over_centre":false}}]}}`
  as_bytes = codec.from_base64(
    "ga5zghrIwNwZ0AeiB1U+hkrKjjXE0N+n7sj0AACCuzTYjBqolgwaKHwGAACEDFk8mQGvI/UAGRhH4AAZGEcYlgCCuzTYjB"
      + "qolgwaKHwGAACEDFk8mQGvI/UAGWJ1GZp0ABk4lQ=="
  ) else panic("not base64")

  expect json.decode<SavedBlank>(as_json) fails json.Error {
    path: "blank.bends[0].outline.gain",
    ..,
  }

  expect bytes.try_decode<SavedBlank>(as_bytes) is none
}
