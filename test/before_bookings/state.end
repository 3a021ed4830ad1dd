
2739125612 9493 15 2 4065
