import ./parsing { problem_in, runner_under }

// Things that a club might list for each runner, with plurals of every regular kind.
const nouns: List<(Text, Text)> = [
  "age/ages bib/bibs course/courses relay/relays time/times trainer/trainers shoe/shoes",
  "box/boxes class/classes coach/coaches dish/dishes sandwich/sandwiches watch/watches",
  "bus/buses headache/headaches moustache/moustaches quiche/quiches series/series",
  "buddy/buddies charity/charities company/companies county/counties family/families",
  "hobby/hobbies injury/injuries lolly/lollies nursery/nurseries puppy/puppies trophy/trophies",
  "beanie/beanies brownie/brownies calorie/calories cookie/cookies hoodie/hoodies movie/movies",
  "strategy/strategies pie/pies selfie/selfies smoothie/smoothies tie/ties",
  "canoe/canoes hero/heroes logo/logos motto/mottoes photo/photos potato/potatoes",
].join(" ")
  .words()
  .map(pair => (copy pair.cut('/').0, copy (pair.cut('/').1 else "")))

test "a clue has the singular, whether the heading does or not" {
  (one, many) = each(nouns)
  start = each("", "best ", "post-")
  lower = "{start}{each(one, many)}"
  heading = each(copy lower, "{lower[..1].upper_ascii()}{lower[1..]}")
  if lower is "time" | "times" {
    expect problem_in("{heading}: red, blue").contains("would give the finishing order")
  } else {
    expect runner_under(heading) == "the runner whose {start}{one} was red"
  }
}

test "a ligature is spelled out to refuse a heading, but not to word one" {
  expect problem_in("\u{fb01}nish times: a, b").contains("would give the finishing order")
  expect runner_under("Ve\u{fb06}s") == "the runner whose ve\u{fb06} was red"
}
