// A figure for each line of a breakdown, which orders the labels and decides nothing else.
import ./books { Blend, BlendLine }
import ./percents { Percent, Points, Share }

// 100%, in a percentage's units.
const whole = 100_000_000_000

// The breakdown allows a batch with these figures. So an ingredient that exceeds another in every
// batch also has the larger estimate.
pub spec fn is_batch(figures: [Percent], blend: Blend) -> Bool {
  figures.size == blend.lines.size
    and figures.sum(figure => figure.units) == whole
    and every row, line in blend.lines { line.share.low <= figures[row] <= line.share.high }
}

// Each line starts at the bottom of its range, and what's left of 100% is shared in proportion to
// the ranges' widths. The billionths that are lost by rounding down go to the first lines that were
// rounded.
pub fn of(blend: Blend) -> List<Percent> {
  require blend.completeness() is not :impossible
  claim is_batch(result, blend)

  left = whole - blend.lowest_total().units
  widths = blend.highest_total().units - blend.lowest_total().units
  if widths == 0 { return blend.lines.map(line => line.share.low) }

  portions = blend.lines.map(line => portion(line.share, left, widths))
  var spare = whole - portions.sum(each => each.units), figures = List<Percent>()
  proof portions_add_up(blend.lines, portions, left, widths)
  for at, each in portions {
    // There are always enough rounded lines to come to take the spare billionths.
    invariant 0 <= spare * widths <= portions[at..].sum(later => later.remainder)
    invariant figures.sum(figure => figure.units) + spare + portions[at..].sum(later => later.units)
      == whole
    invariant figures.size == at
      and every row, line in blend.lines[..at] { line.share.low <= figures[row] <= line.share.high }

    extra = if spare > 0 and each.remainder > 0 { 1 } else { 0 }
    figures.push(Percent(Points.units(each.units + extra)))
    spare -= extra
  }

  figures
}

// A line's figure, rounded down, and what that division left over.
data Portion { units: Int, remainder: Int }

spec fn Portion.is_of(self, share: Share, left: Int, widths: Int) -> Bool {
  0 <= @remainder < widths
    and (@units - share.low.units) * widths + @remainder
      == left * (share.high.units - share.low.units)
}

fn portion(share: Share, left: Int, widths: Int) -> Portion {
  require 0 <= left <= widths and widths > 0
  claim result.is_of(share, left, widths)
  claim share.low.units <= result.units <= share.high.units
  claim result.remainder == 0 or result.units < share.high.units

  product = i128(left) * (share.high.units - share.low.units)
  Portion { units: share.low.units + Int(product / widths), remainder: Int(product % widths) }
}

proof fn portions_add_up(lines: [BlendLine], portions: [Portion], left: Int, widths: Int) {
  require portions.size == lines.size
  require every row, line in lines { portions[row].is_of(line.share, left, widths) }

  spec bottoms = lines.sum(line => line.share.low.units)
  claim (portions.sum(each => each.units) - bottoms) * widths + portions.sum(each => each.remainder)
    == left * (lines.sum(line => line.share.high.units) - bottoms)

  decreases lines.size

  if not lines.is_empty() { portions_add_up(lines[1..], portions[1..], left, widths) }
}
