test "any two choices are put in the same order, whichever is given first" {
  dry = Look { scene: "12", character: "Anna", name: "Dry" }
  scopes: List<Scope> = [:photo("A"), :run("A", "A"), :run("A", "B"), :run("B", "A"), :camera("A")]
  people: List<Who> = [
    :character("Anna"),
    :look(dry),
    :look(Look { ..dry, scene: "14" }),
    :look(Look { ..dry, character: "Ben" }),
    :look(Look { ..dry, name: "Wet" }),
  ]

  first = Choice { covers: each(scopes), who: each(people) }
  second = Choice { covers: each(scopes), who: each(people) }
  expect in_order([first, second]) == in_order([second, first, second])
}
