
3409660078 11644 19 2 4228
