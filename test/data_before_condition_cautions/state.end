
2715823560 9933 47 2 1785
