
3542937537 4666 13 2 3737
