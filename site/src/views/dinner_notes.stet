// Says who has no main dish, and where.
