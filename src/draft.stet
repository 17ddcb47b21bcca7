// A plan whose ties have their routes. It's made once, and the chart and the pages are drawn from
// it.
import ./pen { Detours, Pen }
import ./plan { Plan }
import ./routing

// A page's dots and ties are drawn as on the chart up to this spacing. Larger ones would spill into
// its text.
const max_page_scale = 10_000.0

pub type Draft {
  pub readonly plan: read Plan,
  pub readonly chart_pen: Pen,
  pub readonly page_pen: Pen,
  // Whether the ties are too crowded for either pen. The chart and the pages then both say so.
  pub readonly is_crowded: Bool,
}

pub fn Draft.new(plan: Plan) -> Draft {
  chart_scale = plan.layout.pattern.closest_spacing()
  page_scale = min(chart_scale, max_page_scale)
  on_chart = routing.detours_for(plan, chart_scale)
  on_pages = if page_scale == chart_scale {
    on_chart
  } else {
    routing.detours_for(plan, page_scale)
  }

  Draft {
    plan,
    is_crowded: on_chart is none or on_pages is none,
    chart_pen: pen_for(plan, chart_scale, on_chart),
    page_pen: pen_for(plan, page_scale, on_pages),
  }
}

// Ties that are too crowded all keep their usual routes.
fn pen_for(plan: Plan, scale: F64, take detours: Detours?) -> Pen {
  pattern = plan.layout.pattern
  Pen { repeat: pattern.repeat, pitch: pattern.pitch, scale, detours: detours else Map() }
}
