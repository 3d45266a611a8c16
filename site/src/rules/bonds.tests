import ./samples { bonds_of }

test "a friendship is listed once, whichever way it was given" {
  bonds = bonds_of([(:hazel, :agnes, 2)])
  expect bonds.friendships() == [Bond { a: :agnes, b: :hazel, hearts: 2 }]
}

test "a bond stops growing at five hearts" {
  var bonds = bonds_of([(:agnes, :hazel, 4)])
  bonds.grow((a, _) => if a == :agnes { 2 } else { 0 })
  expect bonds.between(:hazel, :agnes) == 5
  expect bonds.between(:fig, :agnes) == 2
  expect bonds.between(:fig, :hazel) == 0
}
