
1755785309 13752 23 2 4065
