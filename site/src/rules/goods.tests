const bowl_loan = Loan { item: :bowl, lender: :pell }

test "an object that moves is no longer where it was" {
  var goods = Goods()
  goods.move(:goat, :lying(:green))
  goods.move(:goat, :carried)
  expect goods.items_at(:lying(:green)).is_empty()
  expect goods.items_at(:carried) == [Item.goat]
}

test "a loan isn't returned by leaving it on the step, or by giving it to someone else" {
  var goods = Goods()
  goods.lend(:bowl, :pell)
  goods.move(:bowl, :lying(:cottage))
  expect goods.loans == [bowl_loan]
  goods.move(:bowl, :kept_by(:dunn))
  expect goods.loans == [bowl_loan]
  goods.move(:bowl, :kept_by(:pell))
  expect goods.loans.is_empty()
}

test "butter is still owed after the goat has eaten it, and after the bowl has gone back" {
  var goods = Goods()
  goods.lend(:bowl, :pell)
  goods.lend(:pell_butter, :pell)
  goods.move(:pell_butter, :inside_goat)
  goods.move(:bowl, :kept_by(:pell))
  expect goods.loans == [Loan { item: :pell_butter, lender: :pell }]
}
