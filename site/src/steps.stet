// The parts of the page, in the order that a buyer works through them.

pub table Step | label: Str {
  needs        | "Needs"
  quotes       | "Quotes"
  gaps         | "Gaps"
  side_by_side | "Side by side"
  over_time    | "Over time"
  questions    | "Questions"
}

pub var current = Step.side_by_side

pub fn go_to(step: Step) {
  @current = step
  Window.scroll_into_view("steps")
}
