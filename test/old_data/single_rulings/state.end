
2871130031 8102 15 2 2833
