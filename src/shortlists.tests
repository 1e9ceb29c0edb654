type Few = Int where 0 <= it < 4

type Action = add(Few, Few) | remove(Few, Few) | wake(Few) | sleep(Few) | find(Few, Few)

test "a search finds what matters, and passes over anything else just once" (
  actions: List<Action>,
) {
  var lists = Shortlists<Int, Int>.new(), pairs = Set<(Int, Int)>()
  var awake = Set<Int>(), passed = Set<(Int, Int)>()
  for action in actions {
    match action {
      :add(list, item) => if pairs.add((list, item)) { lists.add(list, item) }
      :remove(list, item) => {
        lists.remove(list, item)
        pairs.swap_remove((list, item))
        passed.swap_remove((list, item))
      }
      :wake(item) => {
        lists.restore(item)
        awake.add(item)
        passed.retain(pair => pair.1 != item)
      }
      :sleep(item) => awake.swap_remove(item)
      :find(list, most) => {
        found = lists.find(list, most, item => {
          if not awake.has(item) { expect passed.add((list, item)) }
          awake.has(item)
        })

        expected = awake.keys().filter(item => pairs.has((list, item))).sorted().reversed()
        expect found == expected.first_items(most)
      }
    }
  }

  for (list, item) in pairs { lists.remove(list, item) }
  expect lists.listed.is_empty() and lists.set_aside.is_empty()
}
