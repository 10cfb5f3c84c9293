// Sheets and currency marks for the other tests to use.
import ./billing { Billing, Percent, Price, Rise, Term }
import ./currency { Currency }
import ./quote { Cover, Estimate, Line, Side, StatedCover }
import ./sheet { Sheet }

pub const tiles = 1
pub const gutters = 2
pub const upkeep = 3

// Over 36 months, Ash quotes $10,000 and leaves out upkeep, and Birch quotes $12,600 for it all.
pub fn roof() -> Sheet {
  var sheet = Sheet()
  sheet.vendors.a = "Ash"
  sheet.vendors.b = "Birch"
  for name in ["Tiles", "Gutters", "Upkeep"] { sheet.add_need(name) }
  for line in [
    Line { side: :a, name: "New roof", price: 10_000_00, need_ids: [tiles, gutters] },
    Line { side: :b, name: "Tiling", price: 7_000_00, need_ids: [tiles] },
    Line { side: :b, name: "Guttering", price: 2_000_00, need_ids: [gutters] },
    Line { side: :b, name: "Care plan", price: 100_00, billing: :monthly, need_ids: [upkeep] },
  ] {
    sheet.save_line(line)
  }

  sheet
}

pub fn roof_with_upkeep(estimate: Estimate?) -> Sheet {
  var sheet = roof()
  sheet.set_estimate(:a, upkeep, estimate)
  sheet
}

// Ash and Birch, with these needs, which are numbered from 1, and these lines.
pub fn comparison(needs: [Str], lines: [Line]) -> Sheet {
  var sheet = Sheet()
  sheet.vendors = roof().vendors
  for name in needs { sheet.add_need(name) }
  sheet.add_lines(lines)
  sheet
}

// Over 36 months, Birch's fee is $1,200 less than Ash's price, unless it rises.
pub fn hosting(rise: Rise) -> Sheet {
  comparison(
    ["Hosting"],
    [
      Line { side: :a, name: "Server", price: 39_000_00, need_ids: [1] },
      Line { side: :b, name: "Cloud", price: 1_050_00, billing: :monthly, rise, need_ids: [1] },
    ],
  )
}

pub const install = 1
pub const support = 2

// Birch's line for support.
pub fn care(price: Price, billing: Billing) -> Line {
  Line { side: :b, name: "Care plan", price, billing, need_ids: [support] }
}

// The line, connected to support for this long.
pub fn covering(take line: Line, cover: Cover?) -> Line {
  line.connect(support, cover)
  line
}

// Ash charges $20,000 to install and Birch $15,000, and then come these lines. Ash leaves support
// out, unless it's given a last month.
pub fn installed(lines: [Line], ash_until: Term? = none) -> Sheet {
  var lump_sum = Line { side: :a, name: "Lump sum", price: 20_000_00, need_ids: [install] }
  if ash_until is some(month) { lump_sum.connect(support, :until(month)) }
  fitting = Line { side: :b, name: "Fitting", price: 15_000_00, need_ids: [install] }
  var sheet = comparison(["Install", "Support"], [lump_sum, fitting])
  sheet.add_lines(lines)
  sheet
}

// Ash's $20,000 includes support for a while, and Birch's quote is $24,000 over 36 months.
pub fn warranty(last_month: Term, estimate: Estimate? = none) -> Sheet {
  var sheet = installed([care(250_00, :monthly)], ash_until: last_month)
  sheet.set_estimate(:a, support, estimate)
  sheet
}

// Birch's $500 a month stops at month 24, and Ash's $15,000 is for good.
pub fn lease() -> Sheet {
  comparison(
    ["Copier", "Servicing"],
    [
      Line { side: :a, name: "Outright", price: 15_000_00, need_ids: [1, 2] },
      Line {
        side: :b,
        name: "Lease",
        price: 500_00,
        billing: :monthly,
        stop: 24,
        need_ids: [1, 2],
      },
    ],
  )
}

// The numbers are small, so that generated bundles often overlap and totals often tie.
pub type NeedId = Int where 1 <= it <= 4
pub type Small = Int where 0 <= it <= 40

// A plain line is as likely as one that has each of these.
pub data Terms { rise: Rise?, paid_months: Small?, covers: (Cover?, Cover?) }

pub type Entry =
  | line(
    side: Side,
    price: Small,
    billing: Billing,
    free_months: Small,
    covered: List<NeedId>,
    terms: Terms,
  )
  | estimate(side: Side, need: NeedId, low: Small, spread: Small, billing: Billing)
  | no_estimate(side: Side, need: NeedId)
  | no_need(NeedId)

// A sheet of up to four needs, each of which starts with an estimate for both quotes.
pub fn generated(term: Term, entries: [Entry]) -> Sheet {
  var sheet = Sheet()
  sheet.term = term
  for id in 1..=4 {
    sheet.add_need("Need {id}")
    for side in Side.all {
      sheet.set_estimate(side, id, Estimate { low: id, high: 2 * id })
    }
  }

  for entry in entries {
    match entry {
      :line(side, price, billing, free_months, covered, terms) => {
        need_ids = covered[..covered.size % 3].map(id => Int(id))
        var stated = List<StatedCover>()
        for at, need_id in need_ids {
          cover = (if at == 0 { terms.covers.0 } else { terms.covers.1 }) else continue
          stated.push(StatedCover { need_id, cover })
        }

        sheet.save_line(Line {
          side,
          name: "Line",
          price: price - 5,
          billing,
          free_months,
          rise: if billing == :once { 0 } else { terms.rise else 0 },
          stop: if billing == :once {
            none
          } else {
            terms.paid_months.map(paid => free_months + paid + 1)
          },
          need_ids,
          stated,
        })
      }
      :estimate(side, need, low, spread, billing) => {
        sheet.set_estimate(side, need, Estimate { low: low + 1, high: low + 1 + spread, billing })
      }
      :no_estimate(side, need) => sheet.set_estimate(side, need, none)
      // Only one goes, or a long run of entries would leave nothing to compare.
      :no_need(need) => if sheet.needs.size == 4 { sheet.remove_need(need) }
    }
  }

  sheet
}

// Each way to mark a sum's currency, and the comparisons that it fits.
pub table Mark      | text: Str | fits: [Currency] {
  unmarked          | ""        | [:usd, :eur, :gbp, :cad, :aud, :chf, :inr]
  dollar            | "$"       | [:usd, :cad, :aud]
  us_dollar         | "US$"     | [:usd]
  canadian_dollar   | "CA$"     | [:cad]
  australian_dollar | "A$"      | [:aud]
  euro              | "€"       | [:eur]
  pound             | "£"       | [:gbp]
  rupee             | "₹"       | [:inr]
  usd               | "USD"     | [:usd]
  eur               | "EUR"     | [:eur]
  gbp               | "GBP"     | [:gbp]
  cad               | "CAD"     | [:cad]
  aud               | "AUD"     | [:aud]
  chf               | "CHF"     | [:chf]
  inr               | "INR"     | [:inr]
}
