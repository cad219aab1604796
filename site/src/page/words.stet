// How things and figures are written on the page.
import ../rules/forecast { Stream }
import ../rules/layout { Belt, Layout, Slot, Target }
import ../rules/materials { Material }

fn letter(slot: Slot) -> Text { "{Char(u8(65 + slot))}" }

// Such as "Magnet B".
pub fn machine(built: Layout, slot: Slot) -> Text {
  "{built.machine(slot).sorter.kind.title} {letter(slot)}"
}

pub fn belt(built: Layout, which: Belt) -> Text {
  :from(slot, outlet) = which else return "Hopper"
  "{machine(built, slot)}, {outlet.name}"
}

pub fn target(built: Layout, which: Target) -> Text {
  match which {
    :machine(slot) => machine(built, slot)
    :press(material) => "{material.title} press"
    :heap => "Reject heap"
  }
}

// Such as "paper, steel and glass".
pub fn list(all: [Material]) -> Text {
  names = all.map(material => "{material.name}")
  last = names.last() else return ""
  if names.size == 1 { last } else { "{names[..names.size - 1].join(", ")} and {last}" }
}

// Such as "98.5%". This and the next round down.
pub fn percent(share: F64) -> Text {
  tenths = forecast.tenths_of_percent(share)
  "{tenths / 10}.{tenths % 10}%"
}

pub fn whole_percent(share: F64) -> Text { "{forecast.tenths_of_percent(share) / 10}%" }

// A shortfall in percentage points, such as "2.3". It's rounded up, so that it never flatters.
pub fn points(shortfall: F64) -> Text {
  tenths = ((shortfall - forecast.rounding) * 1000.0).ceil().to_int() else panic("not a number")
  "{tenths / 10}.{tenths % 10}"
}

// Pieces a second, such as "24/s" or "0.3/s".
pub fn rate(per_second: F64) -> Text {
  if per_second >= 999.5 { return ">999/s" }
  "{per_second.to_fixed(if 0.0 < per_second < 9.95 { 1 } else { 0 })}/s"
}

// Such as "£1,204" or "−£57".
pub fn pounds(amount: Int) -> Text { "{sign(amount)}£{amount.abs().with_commas()}" }

// Pence, such as "£1,204.50" or "−£0.02".
pub fn money(pence: Int) -> Text {
  "{sign(pence)}{pounds(pence.abs() / 100)}.{(pence.abs() % 100).zero_pad(2)}"
}

fn sign(amount: Int) -> Str {
  if amount < 0 { "−" } else { "" }
}

pub fn load(stream: Stream) -> Text {
  if stream.is_filling() { "fills" } else { rate(stream.load()) }
}

expect list([:paper, :steel, :glass]) == "paper, steel and glass" and list([:grit]) == "grit"
expect percent(0.9699) == "96.9%" and percent(0.8) == "80.0%" and whole_percent(0.999) == "99%"
expect [0, 120_450, -2].map(money) == ["£0.00", "£1,204.50", "−£0.02"]
expect [0, 1204, -57].map(pounds) == ["£0", "£1,204", "−£57"]
expect [0.0, 0.26, 9.96, 24.4, 1e15].map(rate) == ["0/s", "0.3/s", "10/s", "24/s", ">999/s"]

expect [0.0, 1e-10, 0.02213, 0.28 + 1e-15, 0.28 + 1e-9, 8.9].map(points)
  == ["0.0", "0.1", "2.3", "28.0", "28.1", "890.0"]
