
43021227 11265 16 2 3227
