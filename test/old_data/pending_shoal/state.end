
674183273 6182 12 2 2681
