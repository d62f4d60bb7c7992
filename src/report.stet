// The text that's printed for the preparator.
import unicode
import ./depth { DepthMap }
import ./examination { Examined }
import ./grid { Grid }
import ./margin { Margin, Zone }
import ./materials { Rule }
import ./scale { Scale }
import ./smoothing { Radius }
import ./split { Analysis }
import ./split/histograms { Histogram }
import ./survey { Count, Survey }
import ./svg { Footnote }

const longest_bar = 40

// The lines that go with every answer. `zone` is what's mapped, if anything is.
pub fn summary(examined: Examined, zone: read Zone? = none) -> Text {
  scan = examined.scan
  block_line(examined.survey.grid)
    + smoothing_line(scan.smooth)
    + rule_line(examined.rule, scan.threshold is not none)
    + totals_lines(examined.survey, scan.scale())
    + margin_line(zone?.margin else 0, scan.scale())
    + mapped_line(zone?.focus?.fragment)
}

// What's written under a sheet.
pub fn footnote(examined: Examined, zone: read Zone? = none) -> Footnote {
  warning = if examined.air_warning is some(lines) { "Warning: {lines}" } else { "" }
  Footnote { warning, summary: summary(examined, zone) }
}

fn block_line(grid: Grid) -> Text {
  "Block: {grid.columns} x {grid.rows} x {grid.slices} cells (columns x rows x slices)\n"
}

fn smoothing_line(radius: Radius) -> Text {
  side = 2 * radius + 1
  if radius == 0 { "" } else { "Smoothed: median of {side} x {side} x {side} cells\n" }
}

fn rule_line(rule: Rule, was_given: Bool) -> Text {
  bone = match rule.bone {
    :denser => "{rule.threshold} or more"
    :lighter => "less than {rule.threshold}"
  }

  source = if was_given { "as given" } else { "chosen from the histogram" }
  air = if rule.air is :up_to(limit) { "Air: density {limit} or less\n" } else { "" }
  "Bone: density {bone} ({source})\n{air}"
}

fn count_text(count: Count, scale: Scale) -> Text {
  "{count.fragments.with_noun("fragment", "fragments")}, {scale.volume_text(count.cells)}"
}

fn totals_lines(survey: Survey, scale: Scale) -> Text {
  totals = survey.totals()
  smallest = survey.smallest.with_noun("cell", "cells")
  """
    Kept: {count_text(totals.kept, scale)}
    Dropped as noise (under {smallest} each): {count_text(totals.noise, scale)}
    All bone: {scale.volume_text(totals.kept.cells + totals.noise.cells)}

    """
}

fn margin_line(margin: Margin, scale: Scale) -> Text {
  if margin > 0 { "Margin: {scale.exact_length_text(margin)}\n" } else { "" }
}

fn mapped_line(fragment: Int?) -> Text {
  if fragment is some(number) { "Mapped: fragment {number}\n" } else { "" }
}

// Rows, columns and slices are counted from 1 here. It's empty if no fragment was kept.
pub fn fragments_table(survey: Survey, scale: Scale) -> Text {
  fragments = survey.kept_fragments()
  if fragments.is_empty() { return "" }

  var rows: List<List<Text>> = [["fragment", "volume", "columns", "rows", "slices"]]
  for fragment in fragments {
    (first, last) = (fragment.first, fragment.last)
    rows.push([
      "{fragment.number}",
      scale.volume_text(fragment.size),
      "{first.x + 1}-{last.x + 1}",
      "{first.y + 1}-{last.y + 1}",
      "{first.z + 1}-{last.z + 1}",
    ])
  }

  "\n{unicode.format_table(rows, [:right, :right])}"
}

// Says where the zone comes nearest to each face. It's empty if there's no bone.
pub fn cover_table(maps: [DepthMap], zone: Zone) -> Text {
  scale = zone.scale
  heading = if zone.margin > 0 { "safe depth" } else { "thinnest rock" }
  var rows: List<List<Text>> = [["face", heading, "over", "at"]]
  for map in maps {
    spot = map.thinnest() else return ""
    size = map.face.cell_size(scale)
    across = scale.length_text((F64(spot.across) + 0.5) * size.across)
    down = scale.length_text((F64(spot.down) + 0.5) * size.down)
    rows.push([
      map.face.name,
      scale.length_text(map.thickness(spot.cover, scale)),
      "fragment {zone.nearest_fragment(spot.cover.end)}",
      "{across} from the {map.face.beside.name}, {down} from the {map.face.above.name}",
    ])
  }

  "\n{unicode.format_table(rows, [:left, :right])}"
}

// The outliers get charts of their own, since a very small fossil is among them.
pub fn density_charts(analysis: Analysis) -> Text {
  heading = "too few to count toward a split:\n"
  var charts = List<Text>()
  if analysis.lightest is some(outliers) {
    charts.push("The very lightest, {heading}{histogram_chart(outliers)}")
  }

  charts.push(histogram_chart(analysis.histogram))
  if analysis.densest is some(outliers) {
    charts.push("The very densest, {heading}{histogram_chart(outliers)}")
  }

  charts.join("\n")
}

// The bars are on a log scale, since bone is often too rare to show up on a linear one.
fn histogram_chart(histogram: Histogram) -> Text {
  tallest = histogram.counts.max() else panic("a histogram has a bin")
  places = (1 - histogram.bin_width.log10().floor()).to_int_clamped(0, 100)
  var rows: List<List<Text>> = [["from", "cells", "log scale"]]
  for bin, count in histogram.counts {
    share = F64(count + 1).ln() / F64(tallest + 1).ln()
    bar = "#".repeat((share * F64(longest_bar)).ceil().to_int_clamped(0, longest_bar))
    rows.push([histogram.edge(bin).to_fixed(places), count.with_commas(), bar])
  }

  unicode.format_table(rows, [:right, :right])
}

expect histogram_chart(Histogram { start: 0.5, bin_width: 2, counts: [1599, 0, 38] }) == """
  from  cells  log scale
   0.5  1,599  ########################################
   2.5      0
   4.5     38  ####################

  """
