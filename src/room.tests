import ./samples { stand_of }

test "nobody could step ahead if each boat has room for all types of party or for none" {
  (parties, boats) = each(
    ([(1, 0, 1), (1, 0, 2)], [(9, 0), (1, 0)]),
    ([(1, 1, 1), (3, 1, 1)], [(9, 3), (9, 0)]),  // The luggage runs out first.
    ([(2, 0, 1), (2, 2, 1)], [(4, 4), (1, 0)]),  // The seats do.
  )
  expect not lets_anyone_ahead(stand_of(parties, boats))
}

test "one load of one boat is enough to let a party step ahead" {
  (parties, boats) = each(
    ([(1, 0, 1), (2, 0, 1)], [(9, 0), (9, 0)]),
    ([(1, 1, 1), (3, 1, 1)], [(9, 3), (8, 3)]),  // Two trios are aboard the second.
    ([(2, 0, 1), (2, 2, 1)], [(4, 4), (2, 0)]),  // The second is still empty.
  )
  expect lets_anyone_ahead(stand_of(parties, boats))
}
