// How likely the coming season is to be dry, normal or wet.
import ./fraction { Fraction, natural }
import ./sheet
import ./years { YearType }

pub type Weight = sheet.Number where it >= 0

// Only the proportions matter, so percentages and fractions of 1 both work.
pub data Outlook { dry: Weight, normal: Weight, wet: Weight } where dry > 0 or normal > 0 or wet > 0

pub Outlook is Shown {
  fn text(self) -> Text { "{@dry}/{@normal}/{@wet}" }
}

pub Outlook is FromText {
  misfit = "has to be three weights, such as 45/35/20, with none negative and not all 0"

  fn read(text: Str) -> Outlook? {
    [some(dry), some(normal), some(wet)] =
      text.split('/').map(part => parse_weight(part)) else return none
    if dry > 0 or normal > 0 or wet > 0 { Outlook { dry, normal, wet } } else { none }
  }
}

fn parse_weight(text: Str) -> Weight? { Weight.of(try sheet.number(text)) }

pub fn Outlook.weight(self, year_type: YearType) -> Weight {
  match year_type {
    :dry => @dry
    :normal => @normal
    :wet => @wet
  }
}

pub fn Outlook.share(self, year_type: YearType) -> Fraction {
  total = natural(@dry.units).add(natural(@normal.units)).add(natural(@wet.units))
  Fraction(natural(@weight(year_type).units), total)
}

// The overall chance. It's none if a year type that has any weight has no chance in `by_type`.
pub fn Outlook.blend(self, by_type: Map<YearType, Fraction>) -> Fraction? {
  var sum = Fraction.of(0, 1)
  for year_type in YearType.all {
    if @weight(year_type) > 0 {
      sum = sum.plus(@share(year_type).times(try by_type.get(year_type)))
    }
  }

  sum
}
