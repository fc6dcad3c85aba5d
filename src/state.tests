test "a sale that an earlier build saved keeps its details, and a refill its number" {
  (is_refill, refill_number, kind) = each(
    (false, 0, SaleKind.plain),
    (true, 0, SaleKind.unnumbered_refill),
    (true, 1, SaleKind.refill(1)),
    (true, 7, SaleKind.refill(7)),
  )
  saved = SaleV1 { offer: "Promo", price: 20, attendant: "jun", shift: 3, is_refill, refill_number }
  expect Sale.upgrade(saved) == Sale { offer: "Promo", price: 20, attendant: "jun", shift: 3, kind }
}
