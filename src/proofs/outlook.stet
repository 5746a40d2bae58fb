// Why `blend` gives `weighted`, and why that keeps the order of the chances that go into it.
part of outlook

// The part of `weighted` that comes from the first `count` year types.
spec fn Outlook.weighted_before(self, count: Int, by_type: Map<YearType, Fraction>) -> Ratio {
  var sum = ratio.of(0, 1)
  if count > 0 { sum = @part(@dry, chance_of(by_type, :dry)) }
  if count > 1 { sum = sum.plus(@part(@normal, chance_of(by_type, :normal))) }
  if count > 2 { sum = sum.plus(@part(@wet, chance_of(by_type, :wet))) }
  sum
}

// Each list has a dry, a normal and a wet year's chance.
pub proof fn weighted_keeps_order(outlook: Outlook, less: [Ratio], more: [Ratio]) {
  require less.size == 3, more.size == 3
  require outlook.dry == 0 or less[0].is_at_most(more[0])
  require outlook.normal == 0 or less[1].is_at_most(more[1])
  require outlook.wet == 0 or less[2].is_at_most(more[2])
  claim outlook.weighted(less[0], less[1], less[2])
    .is_at_most(outlook.weighted(more[0], more[1], more[2]))

  // Each of the three parts keeps the order, and so does each of the two additions. The prover can
  // do without some of these steps, but a reader can't, so each of those has a comment, which stops
  // `stet prove --prune` from removing it.
  part_keeps_order(outlook, outlook.dry, less[0], more[0])
  part_keeps_order(outlook, outlook.normal, less[1], more[1])  // Kept for the first addition.
  part_keeps_order(outlook, outlook.wet, less[2], more[2])     // Kept for the second addition.
  less_dry = outlook.part(outlook.dry, less[0])
  more_dry = outlook.part(outlook.dry, more[0])
  less_normal = outlook.part(outlook.normal, less[1])
  more_normal = outlook.part(outlook.normal, more[1])
  ratio.plus_keeps_order(less_dry, more_dry, less_normal, more_normal)

  // The second addition brings in the wet years.
  ratio.plus_keeps_order(
    less_dry.plus(less_normal),
    more_dry.plus(more_normal),
    outlook.part(outlook.wet, less[2]),
    outlook.part(outlook.wet, more[2]),
  )
}

proof fn part_keeps_order(outlook: Outlook, weight: Weight, less: Ratio, more: Ratio) {
  require weight == 0 or less.is_at_most(more)
  claim outlook.part(weight, less).is_at_most(outlook.part(weight, more))
}

proof fn shares_add_up_to_one(outlook: Outlook, chance: Ratio) {
  require chance.is_known()
  claim outlook.weighted(chance, chance, chance).equals(chance)

  dry = outlook.part(outlook.dry, chance)
  normal = outlook.part(outlook.normal, chance)
  wet = outlook.part(outlook.wet, chance)
  total = outlook.total_weight()

  // The dry and normal parts make one share, and the wet part makes that up to the whole.
  shares_add_up(chance, total, dry, outlook.dry.units, normal, outlook.normal.units)
  shares_add_up(
    chance,
    total,
    dry.plus(normal),
    outlook.dry.units + outlook.normal.units,
    wet,
    outlook.wet.units,
  )
}

// Whether `part` is `weight` / `total` of `whole`.
spec fn is_share(part: Ratio, weight: Int, total: Int, whole: Ratio) -> Bool {
  part.is_known()
    and part.numerator * total * whole.denominator == weight * whole.numerator * part.denominator
}

proof fn shares_add_up(whole: Ratio, total: Int, a: Ratio, a_weight: Int, b: Ratio, b_weight: Int) {
  require is_share(a, a_weight, total, whole), is_share(b, b_weight, total, whole)
  claim is_share(a.plus(b), a_weight + b_weight, total, whole)
}
