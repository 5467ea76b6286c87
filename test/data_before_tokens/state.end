
1231045209 5309 16 2 2531
