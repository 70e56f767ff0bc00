test "one missing column is rebuilt from P, or else from Q" {
  for wanted in 0..255 {
    expect recipe_for(wanted, [], true, true) == Recipe { p: 1, q: 0 }
    expect recipe_for(wanted, [], true, false) == Recipe { p: 1, q: 0 }
    expect recipe_for(wanted, [], false, true) is some(recipe)
      and recipe.p == 0
      and recipe.weight(wanted) == 1
  }
}

test "for every pair of missing columns, the recipe keeps one and cancels the other" {
  for wanted in 0..255 {
    for other in 0..255 {
      if other == wanted { continue }
      expect recipe_for(wanted, [other], true, true) is some(recipe)
        and recipe.weight(wanted) == 1
        and recipe.weight(other) == 0
    }
  }
}

test "three missing columns have no recipe" {
  expect recipe_for(0, [], false, false) is none
  expect recipe_for(0, [1], true, false) is none
  expect recipe_for(0, [1], false, true) is none
  expect recipe_for(0, [1, 2], true, true) is none
}
