// How likely the coming season is to be dry, normal or wet.
part proofs/outlook

import ./fraction { Fraction, natural }
import ./number { Number }
import ./ratio { Ratio }
import ./years { YearType }

pub type Weight = Number where it >= 0

// Only the proportions matter, so percentages and fractions of 1 both work.
pub data Outlook { dry: Weight, normal: Weight, wet: Weight } where dry > 0 or normal > 0 or wet > 0

pub Outlook is Shown {
  fn text(self) -> Text { "{@dry}/{@normal}/{@wet}" }
}

pub Outlook is FromText {
  misfit = "has to be three weights, such as 45/35/20, with none negative and not all 0"

  fn read(text: Str) -> Outlook? {
    [some(dry), some(normal), some(wet)] =
      text.split('/').map(part => parse_weight(part)) else return none
    if dry > 0 or normal > 0 or wet > 0 { Outlook { dry, normal, wet } } else { none }
  }
}

fn parse_weight(text: Str) -> Weight? { Weight.of(try number.parse(text)) }

pub fn Outlook.weight(self, year_type: YearType) -> Weight {
  claim if year_type == :dry { result == @dry }
  claim if year_type == :normal { result == @normal }
  claim if year_type == :wet { result == @wet }

  match year_type {
    :dry => @dry
    :normal => @normal
    :wet => @wet
  }
}

pub fn Outlook.share(self, year_type: YearType) -> Fraction {
  claim result.value() == ratio.of(@weight(year_type).units, @total_weight())

  total = natural(@dry.units).add(natural(@normal.units)).add(natural(@wet.units))
  Fraction(natural(@weight(year_type).units), total)
}

spec fn Outlook.total_weight(self) -> Int { @dry.units + @normal.units + @wet.units }

// What weighting by the outlook means.
pub spec fn Outlook.weighted(self, if_dry: Ratio, if_normal: Ratio, if_wet: Ratio) -> Ratio {
  @part(@dry, if_dry).plus(@part(@normal, if_normal)).plus(@part(@wet, if_wet))
}

// A year type that has no weight adds nothing, even if its chance is unknown.
spec fn Outlook.part(self, weight: Weight, chance: Ratio) -> Ratio {
  if weight == 0 { ratio.of(0, 1) } else { ratio.of(weight.units, @total_weight()).times(chance) }
}

// Weighting never makes a date look safer than it is in every kind of year, or more dangerous.
pub proof fn weighted_is_between(
  outlook: Outlook,
  dry: Ratio,
  normal: Ratio,
  wet: Ratio,
  low: Ratio,
  high: Ratio,
) {
  require outlook.dry == 0 or dry.is_between(low, high)
  require outlook.normal == 0 or normal.is_between(low, high)
  require outlook.wet == 0 or wet.is_between(low, high)
  claim outlook.weighted(dry, normal, wet).is_between(low, high)

  weighted_keeps_order(outlook, [low, low, low], [dry, normal, wet])
  weighted_keeps_order(outlook, [dry, normal, wet], [high, high, high])
  shares_add_up_to_one(outlook, low)
  shares_add_up_to_one(outlook, high)
}

pub spec fn chance_of(by_type: Map<YearType, Fraction>, year_type: YearType) -> Ratio {
  if by_type.get(year_type) is some(chance) { chance.value() } else { ratio.of(0, 0) }
}

// The overall chance. It's none if a year type that has any weight has no chance in `by_type`.
pub fn Outlook.blend(self, by_type: Map<YearType, Fraction>) -> Fraction? {
  claim (result is not none)
    == every year_type: YearType { @weight(year_type) == 0 or by_type.has(year_type) }

  claim if result is some(chance) {
    chance.value()
      == @weighted(chance_of(by_type, :dry), chance_of(by_type, :normal), chance_of(by_type, :wet))
  }

  var sum = Fraction.of(0, 1)
  for at, year_type in YearType.all {
    invariant sum.value() == @weighted_before(at, by_type)

    if @weight(year_type) > 0 {
      sum = sum.plus(@share(year_type).times(try by_type.get(year_type)))
    }
  }

  sum
}
