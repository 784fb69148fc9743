test "each edition that can be saved keeps its meaning" {
  (edition, counts_glides, may_gain) = each(
    (u8(0), false, Gains.only_glides),
    (u8(1), false, Gains.anything),
    (u8(2), false, Gains.only_glides),
    (u8(3), true, Gains.nothing),
    (u8(255), true, Gains.nothing),
  )

  plan = Plan.of_edition(edition, :fresh(:p1), 0)
  expect plan.counts_glides() == counts_glides and plan.may_gain() == may_gain
}

expect json.decode<Plan>(`{"lesson":{"fresh":"p1"},"seed":7}`) == Plan.of_edition(1, :fresh(:p1), 7)
