// The giant's body, in its striped nightshirt.
import browser
import ./body { Spot, mattress_top }
import ./pen { Pen, Point, begin_through, fill_downward, line, line_through, placed, shape }
import ./ripples { Ripple, Surface, flattening, sample_gap }

const stripes = 9

// A line along the body, at one depth.
fn seam(surface: Surface, depth: F64) -> List<Point> {
  List.filled_by(126, column => surface.point(Spot { x: 110.0 + F64(column) * 8.0, depth }))
}

// A tall ripple can rise in front of his far edge, so the skyline is whichever seam is highest.
fn skyline_of(seams: [List<Point>]) -> List<Point> {
  var skyline = copy seams[0]
  for points in seams {
    for column, point in points { skyline[column].y = min(skyline[column].y, point.y) }
  }

  skyline
}

pub fn paint(pen: Pen, surface: Surface) {
  depths = List.filled_by(stripes, stripe => (F64(stripe) + 0.5) / F64(stripes))
  stripe_tops = depths.map(depth => seam(surface, depth))
  skyline = skyline_of([seam(surface, 0.0)] + stripe_tops)
  outline = skyline + seam(surface, 1.0).reversed()
  begin_through(pen, outline)
  pen.fill_style = "#c9cdec"
  pen.fill()
  for stripe, depth in depths {
    begin_through(pen, stripe_tops[stripe] + seam(surface, depth + 0.04).reversed())
    pen.fill_style = "#8c98d2"
    pen.fill()
  }

  begin_through(pen, outline)
  for ripple in surface.ripples { shade_rings(pen, ripple) }
  fill_downward(pen, "rgb(30 30 80 / 0.05)", 300.0, "rgb(30 30 80 / 0.62)", mattress_top)
  pen.fill()
  line_through(pen, "#f1f2ff", 3.0, skyline)
}

// Fills the current path with light on the ripple's crests, and shadow in its troughs.
fn shade_rings(pen: Pen, ripple: Ripple) {
  last = F64(ripple.heights.size - 1)
  rings = pen.create_radial_gradient(0, 0, 0, 0, 0, last * sample_gap)
  for sample, height in ripple.heights {
    rgb = if height > 0.0 { "44 40 120" } else { "255 255 255" }
    opacity = (height.abs() * if height > 0.0 { 0.5 } else { 1.1 }).tanh() * 0.85
    rings.add_color_stop(F64(sample) / last, "rgb({rgb} / {opacity.to_fixed(3)})")
  }

  placed(pen, ripple.source, () => {
    pen.scale(1, flattening)
    pen.fill_style = rings
    pen.fill()
  })
}

pub fn paint_arm(pen: Pen) {
  sleeve = "M1100 490 C980 490 900 520 820 524 C770 526 720 524 680 528 L676 582 C800 592 950 590 1070 582 C1150 576 1160 500 1100 490 Z"

  shape(pen, "#c98f80", "M690 534 C650 528 620 526 596 540 L590 580 C630 586 660 580 690 576 Z")
  line(
    pen,
    "#b0766c",
    17.0,
    "M604 546 Q572 540 552 556 M604 560 Q568 556 546 574 M606 574 Q578 574 562 586",
  )
  line(
    pen,
    "#c98f80",
    14.0,
    "M606 545 Q572 539 552 555 M606 559 Q568 555 546 573 M608 573 Q578 573 562 585 M646 536 Q622 518 598 522",
  )
  fill_downward(pen, "#b4b8de", 500.0, "#74789f", 590.0)
  pen.fill(Path2D(sleeve))
  line(pen, "#6f7ab4", 7.0, "M690 544 C800 544 900 542 1050 520 M690 566 C800 570 900 568 1050 554")
  line(pen, "#c4c7e8", 16.0, "M682 532 L678 578")
}
