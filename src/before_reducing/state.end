
515752105 13935 22 2 5293
