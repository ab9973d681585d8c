test "every chance reads back, however it's written" {
  for units in 0..=10_000 {
    chance = Percent.units(units)
    for text in ["{chance}", "{chance} %", write(chance)] {
      expect read(text) == chance and read(text.replace(".", ",")) == chance
    }
  }
}

expect [write(0), write(0.05), write(12.5), write(70), write(100)]
  == ["0%", "0.05%", "12.5%", "70%", "100%"]

expect read(each("1,000", "30.000", "100.01", "%30", "3%0", "30% %", "%", ",", "1,2.5", "3 0"))
  is none
