test "places are numbered in English" {
  expect [1, 2, 3, 4, 11, 12, 13, 21, 102, 111].map(number => ordinal(number)).join(" ")
    == "1st 2nd 3rd 4th 11th 12th 13th 21st 102nd 111th"
}
