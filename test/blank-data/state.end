
2265258305 8166 13 2 4329
