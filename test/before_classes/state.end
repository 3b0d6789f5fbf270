
2572016825 19281 35 2 5035
