
1935610546 4585 22 2 1820
