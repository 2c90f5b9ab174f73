// The law says nothing when its function returns none, so these check that it has real cases.
expect in_turn_and_composed([Factor(1, 3), Factor(10, 1), Factor(2, 5)], 300) == (400, some(400))
expect in_turn_and_composed([Factor(1, 3), Factor(10, 1)], 100) is none
