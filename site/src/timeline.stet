// Draws outages as bars along a line of time, over the life of a promise.
import locale
import ../../src/listing { FixRow, IncidentRow }
import ./parts { minutes_text }

// Timelines that share a Scale can be compared by eye. `tallest` is in minutes.
pub data Scale { start: Moment, end: Moment, tallest: Int }

// Makes the smallest scale, of a day or more, that has room for all of these.
pub fn Scale.new(incidents: [IncidentRow], fixes: [FixRow], now: Moment) -> Scale {
  moments = incidents.map(it => it.began) + fixes.map(it => it.promised_at)
  Scale {
    start: min(moments.min() else now, now - 24h),
    end: max(moments.max() else now, now),
    tallest: incidents.map(it => it.minutes).max() else 1,
  }
}

// How far along the line this is, as a percentage to one decimal.
fn Scale.along(self, at: Moment) -> F64 {
  share = (at - @start).float_seconds() / (@end - @start).float_seconds()
  (min(share, 1.0) * 1000.0).round() / 10.0
}

// With a `fix`, the incidents that don't count against it are gray. A screen reader skips this, so
// give the same facts in words beside it.
pub view Timeline(scale: Scale, incidents: [IncidentRow], fix: read FixRow? = none) {
  <div class="timeline" aria-hidden="true">
    if fix is some(shown) { <Lifetime scale={scale} fix={shown}/> }
    for incident in incidents {
      <a
        class="bar"
        class.uncounted={
          fix is some(shown) and not shown.since_promise.incident_ids.has(incident.id)
        }
        href="/incidents/{incident.id}"
        aria-label={incident.title}
        tabindex="-1"
        data-tip="{incident.title}: {minutes_text(incident.minutes)} on {locale.moment_date(incident.began)}"
        style.left="{scale.along(incident.began)}%"
        style.height="{incident.minutes * 100 / scale.tallest}%"
      ></a>
    }
  </div>
}

view Lifetime(scale: Scale, fix: FixRow) {
  live start = scale.along(fix.promised_at)
  live end = scale.along(fix.done_at else scale.end)

  <span class="waiting" style.left="{@start}%" style.width="{@end - @start}%"></span>
  <span class="pin promised" style.left="{@start}%"></span>
  if fix.done_at is not none { <span class="pin done" style.left="{@end}%"></span> }
}

pub view Axis(scale: Scale) {
  <div class="axis" aria-hidden="true">
    <span>{locale.moment_date(scale.start)}</span>
    <span>"Today"</span>
  </div>
}

pub view Legend(has_done: Bool = false, has_uncounted: Bool = false) {
  <div class="legend" aria-hidden="true">
    <span><i class="pin"></i>"Promised"</span>
    if has_done { <span><i class="pin done"></i>"Done"</span> }
    <span><i class="swatch"></i>"An outage since. Taller is longer."</span>
    if has_uncounted {
      <span><i class="swatch uncounted"></i>"One from before, which doesn't count"</span>
    }
  </div>
}

// A timeline that stands by itself.
pub view Chart(incidents: [IncidentRow], fix: read FixRow? = none) {
  live fixes: List<FixRow> = if fix is some(shown) { [shown] } else { [] }
  live scale = Scale(incidents, @fixes, parts.now)

  <div class="chart">
    if not incidents.is_empty() {
      <div class="ceiling" aria-hidden="true">{minutes_text(@scale.tallest)}</div>
    }
    <Timeline scale={@scale} incidents={incidents} fix={fix}/>
    <Axis scale={@scale}/>
    if fix is some(shown) {
      <Legend
        has_done={shown.done_at is not none}
        has_uncounted={incidents.size > shown.since_promise.incident_ids.size}
      />
    }
  </div>
}
