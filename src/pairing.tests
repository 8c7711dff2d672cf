// Takes each space's candidates as (phrase, doubt), and returns the phrases that each one gets.
fn paired(spaces: [List<(Id, Doubt)>]) -> List<List<Id>> {
  var is_used = List.filled(4, false)
  candidates = spaces.map(own => {
    own.map(((id, doubt)) => Candidate { ids: [id], side: :above, doubt })
  })

  pair(candidates, edit is_used).map(labels => labels.flat_map(label => label.ids))
}

test "the likelier label wins, and a tie keeps both" {
  expect paired([[(0, 2), (1, 1)]]) == [[1]]
  expect paired([[(0, 1), (1, 1), (2, 3)]]) == [[0, 1]]
}

test "one sure space settles a whole chain of ties, from either end" {
  expect paired([[(0, 1), (1, 1)], [(1, 1), (2, 1)], [(2, 1)]]) == [[0], [1], [2]]
  expect paired([[(0, 1)], [(0, 1), (1, 1)], [(1, 1), (2, 1)]]) == [[0], [1], [2]]
}

test "a chain with no sure end stays tied" {
  expect paired([[(0, 1), (1, 1)], [(1, 1), (2, 1)]]) == [[0, 1], [1, 2]]
}

test "a phrase is shared by spaces that are equally sure of it, and by no others" {
  expect paired([[(0, 1)], [(0, 1)], [(0, 2)], [(0, 2), (1, 3)]]) == [[0], [0], [], [1]]
}
