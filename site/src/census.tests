import ./foam/foam { foam_like }

test "a census counts bubbles by their sides, and accounts for the air" {
  var foam = foam_like(["0000", "0400", "0005", "1222", "3333"])
  foam.pop(5)
  census = Census.of(foam)
  expect census.classes.map(class => class.bubbles) == [1, 2, 1, 0, 0, 0, 0]
  expect (census.bubbles(), census.held, census.escaped) == (4, 230_400, 25_600)
}
