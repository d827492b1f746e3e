
3709300353 12639 29 2 3252
