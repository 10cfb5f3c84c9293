// Sheets for the other tests to use.
import ./quote { Estimate, Line }
import ./sheet { Sheet }

pub const tiles = 1
pub const gutters = 2
pub const upkeep = 3

// Over 36 months, Ash quotes $10,000 and leaves out upkeep, and Birch quotes $12,600 for it all.
pub fn roof() -> Sheet {
  var sheet = Sheet()
  sheet.vendors.a = "Ash"
  sheet.vendors.b = "Birch"
  for name in ["Tiles", "Gutters", "Upkeep"] { sheet.add_need(name) }
  for line in [
    Line { side: :a, name: "New roof", price: 10_000_00, need_ids: [tiles, gutters] },
    Line { side: :b, name: "Tiling", price: 7_000_00, need_ids: [tiles] },
    Line { side: :b, name: "Guttering", price: 2_000_00, need_ids: [gutters] },
    Line { side: :b, name: "Care plan", price: 100_00, billing: :monthly, need_ids: [upkeep] },
  ] {
    sheet.save_line(line)
  }

  sheet
}

pub fn roof_with_upkeep(estimate: Estimate) -> Sheet {
  var sheet = roof()
  sheet.set_estimate(:a, upkeep, estimate)
  sheet
}
