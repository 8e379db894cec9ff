
74972272 10599 15 2 3137
