import ./herds

test "the forest is thick in the deer's age, sparse in the goats', and gone by the horses'" {
  seed = u32(each(1..20))
  var luck = Luck(seed)
  trees = plant_forest(Valley(seed), Village(Valley(seed), seed), herds.haunts_in(seed), edit luck)
  expect trees.count(tree => tree.span.strength(9000) == 1000) > 80
  expect trees.count(tree => tree.span.strength(3000) > 0) < 20
  expect trees.all(tree => tree.span.strength(15_000) == 0)
}
