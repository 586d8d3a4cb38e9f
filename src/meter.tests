expect Dial(5).advance(100, 350) == 250
expect Dial(5).advance(350, 350) == 0
expect Dial(5).advance(99_999, 0) == 1
expect Dial(4).advance(9900, 150) == 250
