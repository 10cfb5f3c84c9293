// The comparison that a first visit shows: a lump sum with exclusions, against thirty lines and a
// monthly fee. Both vendors are made up.
import ./billing { Billing, FreeMonths, Price }
import ./quote { Estimate, Line, Pair, Side }
import ./sheet { Sheet }

table Topic | label: Str {
  cabling   | "Cabling"
  switches  | "Network switches"
  wifi      | "Wi-Fi"
  firewall  | "Firewall"
  doors     | "Door entry"
  phones    | "Desk phones"
  rooms     | "Meeting room video"
  help      | "Help desk"
  backup    | "Off-site backup"
  migration | "Data migration"
  training  | "Staff training"
}

// A new sheet numbers its needs from 1.
fn Topic.id(self) -> Int { Int(self) + 1 }

fn quoted(
  side: Side,
  name: Str,
  price: Price,
  topics: [Topic],
  billing: Billing = :once,
  free_months: FreeMonths = 0,
) -> Line {
  Line { side, name, price, billing, free_months, need_ids: topics.map(topic => topic.id()) }
}

fn lines() -> List<Line> {
  [
    quoted(:a, "Network fit-out, lump sum", 48_000_00, [:cabling, :switches, :wifi, :firewall]),
    quoted(:a, "Phones and entry package", 14_800_00, [:doors, :phones]),
    quoted(:a, "Support contract", 5_400_00, [:help], billing: :yearly, free_months: 12),
    quoted(:a, "Handover day", 1_500_00, [:training]),
    quoted(:b, "Site survey", 900_00, [:cabling, :wifi]),
    quoted(:b, "96 cable runs", 9_120_00, [:cabling]),
    quoted(:b, "Patch panels", 780_00, [:cabling]),
    quoted(:b, "Wall outlets", 1_150_00, [:cabling]),
    quoted(:b, "Cable testing", 960_00, [:cabling]),
    quoted(:b, "Rack and battery", 2_340_00, [:cabling, :switches]),
    quoted(:b, "3 switches", 5_970_00, [:switches]),
    quoted(:b, "Switch setup", 850_00, [:switches]),
    quoted(:b, "8 access points", 3_120_00, [:wifi]),
    quoted(:b, "Access point mounting", 640_00, [:wifi]),
    quoted(:b, "Guest network", 380_00, [:wifi, :firewall]),
    quoted(:b, "Firewall appliance", 2_890_00, [:firewall]),
    quoted(:b, "Firewall rules and VPN", 1_100_00, [:firewall]),
    quoted(:b, "Door intercom", 1_180_00, [:doors]),
    quoted(:b, "3 badge readers", 1_890_00, [:doors]),
    quoted(:b, "40 handsets", 5_560_00, [:phones]),
    quoted(:b, "Phone system setup", 1_400_00, [:phones]),
    quoted(:b, "Number porting", 320_00, [:phones]),
    quoted(:b, "2 conference phones", 1_090_00, [:phones, :rooms]),
    quoted(:b, "2 room displays", 2_780_00, [:rooms]),
    quoted(:b, "2 video bars", 3_198_00, [:rooms]),
    quoted(:b, "Room installation", 750_00, [:rooms]),
    quoted(:b, "Help desk onboarding", 600_00, [:help]),
    quoted(:b, "Backup appliance", 1_450_00, [:backup]),
    quoted(:b, "Mailbox migration", 2_200_00, [:migration]),
    quoted(:b, "File server migration", 1_900_00, [:migration]),
    quoted(:b, "Weekend cutover", 1_250_00, [:migration]),
    quoted(:b, "Project management", 2_400_00, []),
    quoted(:b, "Delivery", 385_50, []),
    quoted(:b, "Volume discount", -1_500_00, []),
    quoted(:b, "Managed service", 1_050_00, [:help, :backup], billing: :monthly),
  ]
}

pub fn office() -> Sheet {
  var sheet = Sheet()
  sheet.title = "IT for the new office"
  sheet.vendors = Pair { a: "Harbor", b: "Kestrel" }
  for topic in Topic.all { sheet.add_need(topic.label) }
  sheet.add_lines(lines())
  sheet.set_estimate(:a, Topic.rooms.id(), Estimate { low: 6_500_00, high: 9_000_00 })
  sheet.set_estimate(:a, Topic.backup.id(), Estimate {
    low: 100_00,
    high: 420_00,
    billing: :monthly,
  })

  sheet.set_estimate(:a, Topic.migration.id(), Estimate { low: 4_000_00, high: 7_000_00 })
  sheet.set_estimate(:b, Topic.training.id(), Estimate { low: 1_000_00, high: 2_500_00 })
  sheet
}
