fn to(workshop: Size, rank: Int, ticket: u64 = 0, is_promised: Bool = false) -> Proposal {
  Proposal { workshop, standing: Standing { lacks_promise: not is_promised, rank, ticket } }
}

test "a workshop keeps its best proposals, up to its openings" {
  matching = deferred_acceptance([[to(0, rank: 3)], [to(0, rank: 1)], [to(0, rank: 2)]], [2])
  expect matching.workshop_of == [none, 0, 0]
}

test "a workshop with no openings turns everyone down" {
  matching = deferred_acceptance([[to(0, rank: 1), to(1, rank: 1)]], [0, 1])
  expect matching.workshop_of == [1]
  expect matching.refusals == [1]
}

test "someone who is displaced can displace another in turn" {
  first = [to(0, rank: 2), to(1, rank: 1)]
  second = [to(1, rank: 2), to(2, rank: 1)]
  third = [to(0, rank: 1)]
  expect deferred_acceptance([first, second, third], [1, 1, 1]).workshop_of == [1, 2, 0]
}

test "the ticket settles equal ranks, whoever proposes first" {
  lucky = [to(0, rank: 1, ticket: 5)]
  unlucky = [to(0, rank: 1, ticket: 6)]
  expect deferred_acceptance([lucky, unlucky], [1]).workshop_of == [0, none]
  expect deferred_acceptance([unlucky, lucky], [1]).workshop_of == [none, 0]
}

test "a better rank beats a better ticket" {
  matching = deferred_acceptance([[to(0, rank: 2, ticket: 0)], [to(0, rank: 1, ticket: 9)]], [1])
  expect matching.workshop_of == [none, 0]
}

test "a promise beats a better rank and a better ticket, whoever proposes first" {
  promised = [to(0, rank: 2, ticket: 9, is_promised: true)]
  favorite = [to(0, rank: 1, ticket: 0)]
  expect deferred_acceptance([promised, favorite], [1]).workshop_of == [0, none]
  expect deferred_acceptance([favorite, promised], [1]).workshop_of == [none, 0]
}

test "where the two sides disagree, the applicants get their way" {
  first = [to(0, rank: 2), to(1, rank: 1)]
  second = [to(1, rank: 2), to(0, rank: 1)]
  expect deferred_acceptance([first, second], [1, 1]).workshop_of == [0, 1]
}

test "the earlier position settles equal tickets, for a seat that's held" {
  tied = [to(0, rank: 1, ticket: 5)]
  expect deferred_acceptance([tied, tied], [1]).workshop_of == [0, none]
}

test "the earlier position settles equal tickets, even if it proposes later" {
  displaced = [to(1, rank: 2), to(0, rank: 1, ticket: 5)]
  tied = [to(0, rank: 1, ticket: 5)]
  expect deferred_acceptance([displaced, tied, [to(1, rank: 1)]], [1, 1]).workshop_of
    == [0, none, 1]
}

test "the earlier position settles equal tickets, when one of two has to make room" {
  tied = [to(0, rank: 2, ticket: 5)]
  expect deferred_acceptance([tied, tied, [to(0, rank: 1)]], [2]).workshop_of == [0, none, 0]
}
