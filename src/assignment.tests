import ./helpers { written }

fn counting(size: Size) -> Text { List.filled_by(size, at => "{at}").join(" ") }

test "spaces or commas separate steps" {
  list = parse(none, each("30 0 999 d30", "30,0,999,d30", " 30, 000 ,,999  d030,"))
  expect list.start is :empty
  expect list.steps == [:insert(30), :insert(0), :insert(999), :delete(30)]
}

test "--from's values are inserted with no rotations, and only the end has to be balanced" {
  expect written(parse("3 2 1 4", "d3 3").start) == "3(2(1,-),4)"
  expect parse("1 2 3", "4") fails :unbalanced_start
}

test "the first bad step is named, whatever is wrong with it" {
  expect parse(none, "5 7 5") fails :bad_item(:steps, 3, "5", :already_there)
  expect parse(none, "5 d5 d5") fails :bad_item(:steps, 3, "d5", :not_there)
  expect parse(none, "5 1000 x") fails :bad_item(:steps, 2, "1000", :not_a_step)
  expect parse(none, "5,, 005 x") fails :bad_item(:steps, 2, "005", :already_there)
  expect parse("2 1 3", "d1 2") fails :bad_item(:steps, 2, "2", :already_there)
}

test "a step is one to three digits, with at most a d before them" {
  text = each("d", "dd5", "D5", "5d", "d1000", "0005", "+5", "-5", "d-5", "5.0", "5\t6", "٥")
  expect parse(none, "5 {text}") fails :bad_item(:steps, 2, _, :not_a_step)
}

test "--from has only values, each once" {
  expect parse("2 d2", "4") fails :bad_item(:start, 2, "d2", :not_a_value)
  expect parse("2 1000", "4") fails :bad_item(:start, 2, "1000", :not_a_value)
  expect parse("2 1 02", "4") fails :bad_item(:start, 3, "02", :already_there)
}

test "each list has 1 to 200 items" {
  expect parse(none, counting(200)).steps.size == 200
  expect parse(none, counting(201)) fails :wrong_length(:steps, 201)
  expect parse(none, each("", " , ")) fails :wrong_length(:steps, 0)
  expect parse(counting(200), "999") fails :unbalanced_start
  expect parse(counting(201), "999") fails :wrong_length(:start, 201)
  expect parse("", "999") fails :wrong_length(:start, 0)
}
