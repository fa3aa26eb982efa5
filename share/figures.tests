test "an overrun is on the total, in which an unpaid charge counts at its quote" {
  entered = Figures {
    charges: [
      Charge { id: 1, name: "Ocean freight", quoted: 1_800, paid: 2_100 },
      Charge { id: 2, name: "Trucking", quoted: 300, paid: 250 },
      Charge { id: 3, name: "Customs", quoted: 90 },
    ],
  }

  expect entered.quoted() == 2_190 and entered.cost() == 2_440 and entered.overrun() == 250
  expect not entered.is_all_paid()
}

test "paying less than the quote is no overrun" {
  expect Figures { charges: [Charge { id: 1, name: "Trucking", quoted: 300, paid: 0 }] }.overrun()
    == 0
}
