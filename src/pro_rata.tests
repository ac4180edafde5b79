expect split(1, [5, 5, 5]) == [0.34, 0.33, 0.33]
expect split(0.10, [1, 0, 2]) == [0.03, 0, 0.07]
expect split(3, [1, 2]) == [1, 2]
expect split(0, [0, 0]) == [0, 0]
expect split(0, []).is_empty()
