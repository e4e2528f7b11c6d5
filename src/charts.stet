// Draws a vowel chart for each age band, all on the same axes. As phoneticians draw them, F2 falls
// to the right and F1 rises downward, so that the chart is a mouth that faces left.
import markup
import math
import ./ages { Band }
import ./clouds { Shape }
import ./minimums { Minimums }
import ./targets { Target }

// Sizes are in pixels. A panel is a plot, with room around it for its title and axes.
const columns = 3
const plot_width = 400
const plot_height = 300
const panel_width = 470
const panel_height = 400
const margin = 60

// These stay distinct for color-blind readers.
const colors: List<Text> = ["#0072b2", "#d55e00", "#009e73", "#cc79a7", "#e69f00", "#56b4e9"]

// An ellipse of this many standard deviations holds 68% of a normal distribution.
const ellipse_radius = 1.51

// Returns (F1, F2) points around the shape's ellipse.
fn outline(shape: Shape) -> List<(F64, F64)> {
  along = shape.spread.variance1.sqrt()
  lean = shape.spread.covariance / along
  across = (shape.spread.variance2 - lean * lean).sqrt()
  List.filled_by(48, step => {
    angle = math.tau * F64(step) / 48.0
    (u, v) = (ellipse_radius * angle.cos(), ellipse_radius * angle.sin())
    (shape.z1 + along * u, shape.z2 + lean * u + across * v)
  })
}

// The ends are whole Barks.
data Axis { low: Int, high: Int }

fn Axis.around(values: [F64]) -> Axis {
  whole = values.map(value => value.round().to_int() else panic("a place on the chart is finite"))
  (some(low), some(high)) = (whole.min(), whole.max()) else panic("there's always a target")
  Axis { low: low - 1, high: high + 1 }
}

fn Axis.fraction(self, value: F64) -> F64 { (value - F64(@low)) / F64(@high - @low) }

// What all the panels share.
data Chart { f1: Axis, f2: Axis, targets: [Target], languages: List<Text>, minimums: Minimums }

fn Chart.of(bands: [Band], targets: [Target], minimums: Minimums) -> Chart {
  var points = targets.map(target => (F64(target.point().z1), F64(target.point().z2)))
  for band in bands {
    for group in band.groups {
      if group.shape(minimums) is some(shape) { points.append(outline(shape)) }
    }
  }

  f1 = Axis.around(points.map(point => point.0))
  f2 = Axis.around(points.map(point => point.1))
  languages = Set.of(targets.map(target => target.language)).keys()
  Chart { f1, f2, targets, languages, minimums }
}

fn Chart.x(self, z2: F64) -> F64 { (F64(plot_width) * (1.0 - @f2.fraction(z2))).round_to(1) }
fn Chart.y(self, z1: F64) -> F64 { (F64(plot_height) * @f1.fraction(z1)).round_to(1) }

fn Chart.grid(self) -> Html {
  var lines = List<Html>()
  for bark in @f1.low..=@f1.high {
    y = @y(F64(bark))
    lines.push("<line x1='0' y1='{y}' x2='{plot_width}' y2='{y}' stroke='#e8e8e8'/>")
    lines.push("<text x='-14' y='{y}' dy='4'>{bark}</text>\n")
  }

  for bark in @f2.low..=@f2.high {
    x = @x(F64(bark))
    lines.push("<line x1='{x}' y1='0' x2='{x}' y2='{plot_height}' stroke='#e8e8e8'/>")
    lines.push("<text x='{x}' y='{plot_height + 18}'>{bark}</text>\n")
  }

  """
    {lines}<text x='{plot_width / 2}' y='{plot_height + 38}'>F2 (Bark)</text>
    <text transform='translate(-32 {plot_height / 2}) rotate(-90)'>F1 (Bark)</text>
    """
}

fn Chart.language_of(self, target: Target) -> Size {
  @languages.find(target.language) else panic("the languages came from the targets")
}

fn color_of(language: Size) -> Str { colors[language % colors.size] }

fn Chart.vowel(self, target: Target, shape: Shape) -> Html {
  language = @language_of(target)
  color = color_of(language)
  (x, y) = (@x(shape.z2), @y(shape.z1))
  (adult_x, adult_y) = (@x(target.point().z2), @y(target.point().z1))
  points = outline(shape).map(point => "{@x(point.1)},{@y(point.0)}").join(" ")

  // Languages take turns above and below, so that merged vowels can both be read.
  shift = if language % 2 == 0 { -7 } else { 18 }
  """
    <polygon points='{points}' fill='{color}' fill-opacity='0.12' stroke='{color}'/>
    <line x1='{x}' y1='{y}' x2='{adult_x}' y2='{adult_y}' stroke='{color}' stroke-dasharray='2 2'/>
    <circle cx='{adult_x}' cy='{adult_y}' r='3.5' fill='#ffffff' stroke='{color}'/>
    <circle cx='{x}' cy='{y}' r='2' fill='{color}'/>
    <text x='{x}' y='{y}' dy='{shift}' font-size='18' fill='{color}'>{target.vowel}</text>

    """
}

fn Chart.panel(self, band: Band, position: Size) -> Html {
  var vowels = List<Html>()
  for group in band.groups {
    shape = group.shape(@minimums) else continue
    vowels.push(@vowel(@targets[group.vowel], shape))
  }

  var title = "{band.label}: {band.visits.size.with_noun("session", "sessions")}"
  withheld = band.groups.size - vowels.size
  if withheld > 0 {
    title.add(", {withheld.with_noun("vowel", "vowels")} left out")
  }

  left = margin + position % columns * panel_width
  top = 2 * margin + position / columns * panel_height
  """
    <g transform='translate({left} {top})' text-anchor='middle'>
    <text y='-12' font-size='15' font-weight='bold' text-anchor='start'>{title}</text>
    {@grid()}
    {vowels}</g>

    """
}

pub fn draw(bands: [Band], targets: [Target], minimums: Minimums) -> Html {
  chart = Chart.of(bands, targets, minimums)
  var legend = List<Html>(), panels = List<Html>()
  for i, name in chart.languages {
    legend.push("<tspan dx='20' fill='{color_of(i)}'>● {name}</tspan>")
  }

  for i, band in bands { panels.push(chart.panel(band, i)) }

  width = margin / 2 + bands.size.clamp(2, columns) * panel_width
  height = margin + 20 + bands.size.ceil_div(columns) * panel_height
  speakers = if minimums.speakers > 1 { " from {minimums.speakers} speakers" } else { "" }
  key = "An ellipse is fitted to hold 68% of a vowel's samples, a dot is their mean, and a ring is "
    + "the adult target. A vowel needs {minimums.samples} samples{speakers}."
  """
    <svg xmlns='http://www.w3.org/2000/svg' viewBox='0 0 {width} {height}'
      font-family='sans-serif' font-size='12' fill='#444444'>
    <rect width='{width}' height='{height}' fill='#ffffff'/>
    <text x='{margin}' y='36' font-size='20'>Vowels by age, scaled to adult size{legend}</text>
    <text x='{margin}' y='60'>{key}</text>
    {panels}</svg>

    """
}

test "an outline is at the same statistical distance all the way around" {
  cloud = clouds.Cloud.of([1.0, 2.0, 3.0], [9.0, 13.0, 11.0], [1.0, 2.0, 3.0])
  for point in outline(cloud.shape(3) else panic("there are three samples")) {
    // The variances are 1 and 4, and the covariance is 1.
    (d1, d2) = (point.0 - 2.0, point.1 - 11.0)
    expect (((4.0 * d1 * d1 - 2.0 * d1 * d2 + d2 * d2) / 3.0).sqrt() - 1.51).abs() < 0.001
  }
}

test "the i of see is above and to the left of the a of father" {
  target = Target { language: "en", vowel: "e", f1: 500.0, f2: 1800.0 }
  chart = Chart.of([], [target], Minimums { samples: 3, speakers: 1 })
  expect chart.x(14.0) < chart.x(9.0) and chart.y(3.0) < chart.y(7.0)
}
