import ./samples { Fitting, works_of }

fn street(pipes: [Size]) -> Street { Street { name: "a street", pipes } }

test "a street is out if all of it goes dry, and partly out if some does" {
  works = works_of([(0, :open, 1), (1, :open, 2), (2, :bare, 3)])
  expect effects(works, [street([1]), street([2, 3]), street([1, 2])], [1])
    == [:unaffected, :out, :partly_out]
}

test "a street that's dry already isn't listed, but one that loses its last fed pipe is" {
  works = works_of([(0, :open, 1), (1, :shut, 2)])
  expect effects(works, [street([2]), street([1, 2]), street([5])], [0])
    == [:unaffected, :out, :unaffected]
}

table BackFeed | fitting: Fitting | effect: Effect {
  open         | :open            | :unaffected
  stuck_open   | :stuck_open      | :unaffected
  forgotten    | :shut            | :out
  stuck_shut   | :stuck_shut      | :out
  unconfirmed  | :unconfirmed     | :in_doubt
}

test "a second path counts only as its valve really stands" {
  back_feed = each(BackFeed.all)
  works = works_of([(0, :open, 1), (1, back_feed.fitting, 0)])
  expect effects(works, [street([1])], [0]) == [back_feed.effect]
}

test "an unconfirmed valve only puts the streets that the shutoff touches in doubt" {
  works =
    works_of([(0, :open, 1), (1, :unconfirmed, 0), (1, :unconfirmed, 2), (0, :unconfirmed, 3)])
  expect effects(works, [street([1]), street([2]), street([3])], [0])
    == [:in_doubt, :in_doubt, :unaffected]
}
