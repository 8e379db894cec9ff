expect "{with_commas(max_soundings)}" == "200,000"

test "a message's number has its commas" (n: Size) { expect "{with_commas(n)}" == n.with_commas() }
