import ./plain_patterns { ShortName, spelled }

test "a star stands for any text, even none" {
  expect matches("src/*:300", each("src/:300", "src/get.c:300", "src/a b/*/é:300:300"))
  expect matches(each("*", "**", "*ab", "ab*", "a**b", "*a*b*"), "ab")
}

test "a pattern has to match the whole text, and its parts can't overlap" {
  expect not matches(each("b*", "*b", "ab", "ab*bc", "*ab*bc*", "*c*c", "*b*a*"), "abc")
}

test "every other character stands for itself" {
  expect not matches(each("A*", "?*", "[a]*", `\a*`, ".*"), "ab")
  expect matches(`?[a]\*`, `?[a]\b`) and not matches(`a\*`, "a*")
}

test "a pattern matches as in the plain version" (pattern: ShortName, texts: List<ShortName>) {
  for text in texts {
    expect matches(spelled(pattern), spelled(text))
      == plain_patterns.matches(spelled(pattern), spelled(text))
  }
}
