
2473432963 11477 28 2 2561
