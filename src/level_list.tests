test "levels are read in any order, and kept in rising order" {
  listed = LevelList.read(each("2,9,10", "10,9,2", "9,10,2", "10,+2,09")) else panic("refused")
  expect listed.indexes == [1, 8, 9] and "{listed}" == "2,9,10"
}

test "one level is enough" {
  expect LevelList.read("1") is some(listed) and listed.indexes == [0]
}

test "an empty list or item is refused" {
  expect LevelList.read(each("", ",", "2,", ",2", "2,,4")) is none
  expect LevelList.from_numbers([]) is none
}

test "a level has to be a whole number from 1 up" {
  expect LevelList.read(each("0", "3,-1", "2.4", "h2", "2-4", "2, 4", "99999999999999999999"))
    is none
}

test "a level can't be listed twice, however it's spelled" {
  expect LevelList.read(each("2,2", "2,4,2", "4,2,04")) is none
}
