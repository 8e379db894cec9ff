
1636379036 5396 14 2 2681
