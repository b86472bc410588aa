// A whole number as it's been typed in an entry's form, whether or not it reads.
import editing { Draft }
import ../rules/units { max_daily_km, max_km, max_liters, min_daily_km }

pub table Quantity | unit: Str    | least: Int   | most: Int {
  distance         | "kilometers" | min_daily_km | max_daily_km
  position         | "kilometers" | 0            | max_km
  fuel             | "liters"     | 0            | max_liters
}

// A draft keeps text that doesn't read. A plain var would take that for a blank, and lose it as
// soon as its field wasn't drawn.
pub data TypedNumber { quantity: Quantity, draft: Draft<Int?> }

pub fn TypedNumber.new(quantity: Quantity, value: Int?) -> TypedNumber {
  TypedNumber { quantity, draft: Draft.of(value) }
}

// This is none if it's blank or mistyped.
pub fn TypedNumber.value(self) -> Int? {
  number = try @draft.value()
  if @quantity.least <= number <= @quantity.most { number } else { none }
}

pub fn TypedNumber.is_typed(self) -> Bool { not @draft.text().is_blank() }
pub fn TypedNumber.is_mistyped(self) -> Bool { @is_typed() and @value() is none }

pub fn TypedNumber.why_mistyped(self) -> Text {
  limits = "from {@quantity.least.with_commas()} to {@quantity.most.with_commas()}"
  "“{@draft.text()}” isn't a whole number of {@quantity.unit} {limits}."
}
