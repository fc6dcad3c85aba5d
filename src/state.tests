test "each kind of sale is saved and read as earlier builds had it" {
  (is_refill, refill_number, kind) = each(
    (false, 0, SaleKind.plain),
    (true, 0, SaleKind.unnumbered_refill),
    (true, 1, SaleKind.refill(1)),
    (true, 7, SaleKind.refill(7)),
  )
  saved = Sale { offer: "Promo", price: 20, attendant: "jun", is_refill, refill_number }
  expect saved.kind() == kind and Sale("Promo", 20, "jun", none, kind) == saved
}
