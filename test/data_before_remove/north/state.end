
3343165798 5189 14 2 4192
