// The index month by month, inside the range that other verdicts could have given it.
import ../alternatives
import ../basket/basket { base_level }
import ../basket/catalog { Catalog }
import ../desk
import ../rules/link { one_point }
import ../words

const margin_left = 30
const margin_right = 16
const margin_top = 10

// No more months than this are named under the chart, after the base.
const max_labels = 6

const steps = [1, 2, 5, 10, 20, 50, 100, 200, 500, 1000]

// The drawing's size, the room for its labels, how many months it spans, and the whole index points
// at its bottom, at its top and between its lines.
data Frame {
  width: Int,
  height: Int,
  margin_bottom: Int,
  months: Size,
  bottom: Int,
  top: Int,
  step: Int,
}

fn Frame.around(levels: [Int], width: Int, height: Int, catalog: Catalog) -> Frame {
  (low, high) = (levels.min() else base_level, levels.max() else base_level)
  step = steps.first_where(size => high - low <= 5 * size * one_point) else 2000
  bottom = low.floor_div(step * one_point) * step
  top = high.ceil_div(step * one_point) * step

  // The analyst's own months have a second line, for their year.
  margin_bottom = if catalog.is_built_in { 22 } else { height / 5 }
  Frame {
    width,
    height,
    margin_bottom,
    months: catalog.months.size,
    bottom,
    top: max(top, bottom + step),
    step,
  }
}

// Column 0 is the base month.
fn Frame.x(self, column: Int) -> Int {
  margin_left + column * (@width - margin_left - margin_right) / @months
}

fn Frame.y(self, level: Int) -> F64 {
  share = (F64(level) / F64(one_point) - F64(@bottom)) / F64(@top - @bottom)
  (F64(margin_top) + (1.0 - share) * F64(@height - margin_top - @margin_bottom)).round_to(1)
}

fn Frame.corners(self, levels: [Int]) -> List<(Int, F64)> {
  List.filled_by(levels.size, column => (@x(column), @y(levels[column])))
}

fn as_points(corners: [(Int, F64)]) -> Text { corners.map(((x, y)) => "{x},{y}").join(" ") }

fn from_base(levels: [Int]) -> List<Int> { [base_level] + levels }

// `levels` has the index for each month so far, of which the first `published` are final.
pub view Chart(
  levels: List<Int>,
  published: Size,
  width: Int,
  height: Int,
  shows_reviewer: Bool = false,
) {
  path = from_base(levels)
  low = from_base(desk.alternatives.lowest[..levels.size])
  high = from_base(desk.alternatives.highest[..levels.size])
  frame = Frame.around(path + low + high, width, height, desk.catalog)
  dot_radius = if frame.months > 12 { 2 } else { 4 }

  <figure class="chart" class.large={width > 400} class.dated={not desk.catalog.is_built_in}>
    <svg viewBox="0 0 {width} {height}" role="img" aria-label={description(levels, desk.catalog)}>
      <Axes frame={frame}/>
      <polygon
        class="range"
        points={as_points(frame.corners(high) + frame.corners(low).reversed())}
      />
      if shows_reviewer {
        reviewers = from_base(alternatives.reviewers[..levels.size])
        <polyline class="reviewers" points={as_points(frame.corners(reviewers))}/>
      }
      <polyline class="yours" points={as_points(frame.corners(path))}/>
      for column, corner in frame.corners(path) key column {
        <circle class.open={column > published} cx={corner.0} cy={corner.1} r={dot_radius}/>
      }
    </svg>
    <figcaption>
      <span class="key-yours">"Your index"</span>
      if shows_reviewer { <span class="key-reviewers">"The reviewer's"</span> }
      <span class="key-range">"What other verdicts could give"</span>
    </figcaption>
  </figure>
}

view Axes(frame: Frame) {
  for line in frame.bottom..=frame.top by frame.step {
    y = frame.y(line * one_point)
    <line class.base={line == 100} x1={margin_left} x2={frame.width - margin_right} y1={y} y2={y}/>
    <text class="tick" x={margin_left - 7} y={y}>"{line}"</text>
  }

  baseline = frame.height - if desk.catalog.is_built_in { 4 } else { frame.margin_bottom / 2 }

  for column, month in [desk.catalog.base] + desk.catalog.months key column {
    if column % frame.months.ceil_div(max_labels) != 0 { continue }
    x = frame.x(column)
    <text class="month" x={x} y={baseline}>
      {words.month_name(month).first_bytes(3)}
      if not desk.catalog.is_built_in { <tspan x={x} dy="1.2em">" {month.year}"</tspan> }
    </text>
  }
}

fn description(levels: [Int], catalog: Catalog) -> Text {
  months = List.filled_by(levels.size, at => "{catalog.month_name(at)} {words.level(levels[at])}")
  "The index, from 100 in {words.dated(catalog.base)}: {months.join(", ")}"
}
