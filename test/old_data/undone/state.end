
3242088572 15696 18 2 3227
