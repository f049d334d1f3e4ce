// How rates and the reasons for them are written, in both the report and the CSV.
import ./pricing { Average, Hourly, Money, Uplift }

// Shows cents, and any further places that aren't zero.
pub fn rate_text(rate: Hourly) -> Text {
  in_cents = Money.from_decimal(rate, :down) else panic("dropping places makes room")
  if in_cents.units * pricing.hourly_cent == rate.units {
    in_cents.text()
  } else {
    rate.text().without_trailing_zeros()
  }
}

pub fn average_text(average: Average) -> Text {
  rate_text(Hourly.units(average.units * pricing.unit_multiplier))
}

fn uplift_text(uplift: Uplift) -> Text {
  var text = uplift.name
  if uplift.per_hour > 0 {
    text.add(" +{uplift.per_hour.text().without_trailing_zeros()}")
  }

  if uplift.multiplier > 1 {
    text.add(" x{uplift.multiplier.text().without_trailing_zeros()}")
    if uplift.average is some(average) { text.add(" of {average_text(average)}") }
  }

  text
}

// For example, "overtime x1.5 & night +2", or with an average, "overtime x1.5 of 27.50".
pub fn paid_as(paid: [Uplift]) -> Text { paid.map(uplift => uplift_text(uplift)).join(" & ") }
