
1279096048 5577 16 2 4191
