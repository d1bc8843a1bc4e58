import ./maker
import ./model { small }

test "a level and a length work alone or together" {
  shape = Shape { runners: 4, categories: 3 }
  expect first_match(shape, 1, Wish {}).seed == 1
  expect first_match(shape, 1, Wish { level: :hard }).seed == 13
  expect first_match(shape, 13, Wish { level: :hard }).seed == 13
  expect first_match(shape, 2, Wish { level: :medium, max_clues: 6 }).seed == 16
}

test "after the largest number comes 0" {
  expect first_match(small, 18446744073709551614, Wish { level: :easy }).seed == 0
}

test "the 200th number is tried, and the 201st isn't" {
  (shape, wish) = (Shape { runners: 4, categories: 4 }, Wish { max_clues: 6 })
  expect first_match(shape, 436, wish).seed == 635
  expect first_match(shape, 435, wish) fails NoMatch { start: 435, .. }
}

test "it finds what a look through the model's levels does" {
  shape = Shape { runners: 4, categories: 3 }
  start = u64(each(0, 5000))
  seen = List.filled_by(200, at => {
    clues = maker.draft(shape, start + u64(at)).clues
    (model.level_name(shape, clues), clues.size)
  })

  fewest = ["easy", "medium", "hard"].map(name => {
    "{name} {seen.filter(each => each.0 == name).map(each => each.1).min() else panic("it has each level")}"
  })

  level: Level? = each(none, Level.easy, Level.medium, Level.hard)
  for max_clues in 3..=7 {
    found = "{first_match(shape, start, Wish { level, max_clues }).seed}" catch e { e.message() }
    first =
      seen.find_where(each => (level is none or level?.name == each.0) and each.1 <= max_clues)
    if first is some(at) {
      expect found == "{start + u64(at)}"
    } else {
      expect found
        == "no match in 200 puzzles from number {start} (fewest clues: {fewest.join(", ")})"
    }
  }
}
