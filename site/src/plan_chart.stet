// The plan on a calendar. Each study has a lane with a dot for each open day, and a line joins its
// date to that of each study that has to follow it.
import time
import ../../src/plan { Step }
import ./wording

const lane_height = 40
const axis_height = 28

// The days that the chart covers.
data Span { first: time.Date, days: Int }

// It ends soon after the last planned day, so that a far-off date doesn't squash the rest.
fn span_of(steps: [Step]) -> Span? {
  planned = steps.filter_map(planned_day)
  last_planned = try planned.max()
  shown = planned + steps
    .flat_map(step => step.open_days)
    .filter(day => time.days_between(last_planned, day) <= 7)
  first = try shown.min()
  Span { first, days: max(1, time.days_between(first, try shown.max())) }
}

fn Span.has(self, day: time.Date) -> Bool { time.days_between(@first, day) <= @days }

// How far across the chart a day is, in percent. The margins leave room for the labels.
fn Span.x(self, day: time.Date) -> Int { 8 + 84 * time.days_between(@first, day) / @days }

// Four fit on a phone, or two if they need their years.
fn Span.ticks(self) -> List<time.Date> {
  four = @spaced_days(4)
  if four.all(day => wording.is_this_year(day)) { four } else { @spaced_days(2) }
}

fn Span.spaced_days(self, max_count: Int) -> List<time.Date> {
  gap = @days / max_count + 1
  List.filled_by(@days / gap + 1, i => i * gap).filter_map(offset => @first.plus_days(offset))
}

fn lane_y(lane: Int) -> Int { axis_height + lane * lane_height + lane_height / 2 }

pub fn planned_day(step: Step) -> time.Date? {
  match step.timing {
    :booked(slot) | :offered(slot) | :suggested(slot) => slot.day
    else => none
  }
}

pub view PlanChart(steps: [Step]) {
  span = span_of(steps) else return
  height = axis_height + steps.size * lane_height

  <figure class="card chart">
    <div class="lanes">
      <ol style.padding-top="{axis_height}px" aria-hidden="true">
        for step in steps key step.entry.id {
          <li style.line-height="{lane_height}px">{step.entry.details.title}</li>
        }
      </ol>
      <svg height="{height}" role="img" aria-label="The dates of the studies that are listed below">
        for day in span.ticks() key day {
          <line
            class="grid"
            x1="{span.x(day)}%"
            x2="{span.x(day)}%"
            y1="{axis_height}"
            y2="{height}"
          />
          <text class="tick" x="{span.x(day)}%" y="14">{wording.short_day(day)}</text>
        }
        for lane, step in steps key step.entry.id { <Links steps={steps} lane={lane} span={span}/> }
        for lane, step in steps key step.entry.id { <Dots step={step} lane={lane} span={span}/> }
      </svg>
    </div>
    <figcaption>
      <span><i class="key booked"></i>"Booked"</span>
      <span><i class="key planned"></i>"Planned"</span>
      <span><i class="key open"></i>"Other open days"</span>
      <span><i class="key link"></i>"The later spoils the earlier"</span>
    </figcaption>
  </figure>
}

view Links(steps: [Step], lane: Int, span: Span) {
  step = steps.get(lane) else return
  day = planned_day(step) else return

  for other_lane, other in steps key other.entry.id {
    other_day = planned_day(other) else continue
    if step.follows.any(link => link.id == other.entry.id) {
      <line
        class="link"
        x1="{span.x(other_day)}%"
        y1="{lane_y(other_lane)}"
        x2="{span.x(day)}%"
        y2="{lane_y(lane)}"
      />
    }
  }
}

view Dots(step: Step, lane: Int, span: Span) {
  for i, day in step.open_days key i {
    if span.has(day) and day != planned_day(step) {
      <circle class="open" cx="{span.x(day)}%" cy="{lane_y(lane)}" r="4"/>
    }
  }
  if planned_day(step) is some(day) {
    <g class="planned" class.booked={step.timing is :booked(_)}>
      <circle cx="{span.x(day)}%" cy="{lane_y(lane)}" r="12"/>
      <text x="{span.x(day)}%" y="{lane_y(lane)}">"{lane + 1}"</text>
    </g>
  }
}
