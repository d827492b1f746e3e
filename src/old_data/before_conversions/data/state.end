
3561325853 7523 17 2 3138
