
824669882 4461 13 2 3531
