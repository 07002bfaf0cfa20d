// A run of days from left to right, with the wedding marked, on which bands are laid.
import ../rules/days { Day, Span, date_of, month_name, short }

// The days that show all of these spans and the wedding, with a margin.
pub fn range_around(wedding: Day, spans: [Span]) -> Span {
  var range = Span { from: wedding - 21, until: wedding + 18 }
  for span in spans {
    range = Span { from: min(range.from, span.from), until: max(range.until, span.until) }
  }

  margin = 2 + range.length() / 30
  Span { from: range.from - margin, until: range.until + margin }
}

fn percent(count: Int, range: Span) -> F64 {
  (F64(count * 10_000) / F64(range.length())).round() / 100.0
}

fn tick_label(day: Day, range: Span) -> Text? {
  date = date_of(day)
  if range.length() <= 100 {
    return if date.day is 1 | 15 { short(day) } else { none }
  }

  is_skipped = (date.month - 1) % (1 + range.length() / 280) != 0
  if date.day != 1 or is_skipped { none } else { month_name(day).first_bytes(3) }
}

pub view Timeline(range: Span, wedding: Day, cutting: Span? = none, children: view()) {
  <div class="timeline">
    <div class="ruling" aria-hidden="true">
      for day in range.from..range.until {
        label = tick_label(day, range) else continue
        <span class="tick" style.left="{percent(day - range.from, range)}%">
          <span>{label}</span>
        </span>
      }
      if cutting is some(span) { <Band range={range} span={span} class="cutting"/> }
      <span class="wedding-day" style.left="{percent(wedding - range.from, range)}%">
        <span>"Wedding, {short(wedding)}"</span>
      </span>
    </div>
    children()
  </div>
}

pub view Track(label: Str, note: Str, is_gap: Bool = false, children: view()) {
  <div class="track">
    <span class="track-label">{label}</span>
    <div class="lane">children()</div>
    <span class="track-note" class.gap={is_gap}>{note}</span>
  </div>
}

pub view Band(range: Span, span: Span, ...div) {
  <div
    class="band"
    style.left="{percent(span.from - range.from, range)}%"
    style.width="{percent(span.length(), range)}%"
    ...
  ></div>
}
