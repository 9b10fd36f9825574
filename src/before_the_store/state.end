
73472659 11753 26 2 4829
