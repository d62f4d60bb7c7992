// The command line. This is the only module that reads or writes anything.
import big { Integer }
import cli
import io
import system
import ./block { Block, Parser, Problem, is_shuffled, write_slices }
import ./camera { Camera, Viewpoint }
import ./depth { Face }
import ./depth_sheet
import ./examination { Examined, examine }
import ./failure { Failure }
import ./margin { Margin, Zone }
import ./materials { Air }
import ./outputs
import ./practice
import ./render
import ./report
import ./scan { Scan }
import ./smoothing { Radius }
import ./split
import ./survey { Survey }
import ./thresholds { choose_rule, solid_readings }
import ./view_sheet

// No command, present or future, replaces a file that hasn't just been judged expendable.
claim never uses files except [files.read, io.save_new, io.save_or_print]
claim before io.save_or_print(out, _) { out is some(path) and last may_replace(path) returned true }

// A block is never made from what was left after a line or a file was refused, or couldn't be read.
claim before Parser.finish(_) {
  Parser.add_line never failed
    and Parser.end_file never failed
    and open_input never failed
    and io.Reader.each_line never failed
}

// No command surveys a block by a threshold that didn't come from `choose_rule`.
claim before Survey.new(block, rule, _) {
  last choose_rule(_, examined, _) returned chosen
    and identical(examined, block)
    and identical(chosen, rule)
}

// Shows where a fossil lies inside a block, from slices of density readings.
type Command =
  | invent(InventOptions)  // make up a block to practice on
  | histogram(slices: Slices, HistogramOptions)  // chart the densities
  | survey(slices: Slices, Scan, Clearance)  // list the fragments of bone
  | view(slices: Slices, Scan, ViewOptions)  // draw the fossil through the stone
  | depth(slices: Slices, Scan, Clearance, DepthOptions)  // map the rock's thickness over the bone
  | labels(slices: Slices, Scan)  // print each cell's fragment number, or 0 if it isn't bone

type Slices = List<cli.FileOrDash> where it.size > 0

data InventOptions {
  seed: Int = 1,                     // each seed gives a different fossil
  columns: practice.Columns = 160,   // the block's length in cells
  contrast: practice.Contrast = 70,  // how much denser the bone is than the stone
  out: cli.File?,                    // save it here, and don't print it
}

data HistogramOptions {
  air: Air = :unknown,  // leave out readings of this density or less; none if the scan has no air
  under: F64?,          // chart only the readings that are less than this density
  smooth: Radius = 0,   // replace each reading by the median of those within 1 or 2 cells
}

data ViewOptions {
  turn: F64 = 25,  // how far to walk around the block, from its front toward its right
  tilt: F64 = 20,  // how far above level to look from
  opacity: render.Opacity = 55,  // how much light the stone stops
  width: camera.Width = 960,  // the picture's width
  format: ViewFormat?,  // by default, it goes by the name after --out, or else is svg
  out: cli.File?,  // save it here, and don't print it
}

data DepthOptions {
  face: Face?,                // map only this face
  fragment: FragmentNumber?,  // map only the spots over this fragment, as survey numbers it
  format: MapFormat?,         // by default, it goes by the name after --out, or else is svg
  out: cli.File?,             // save it here, and don't print it
}

// However large it is, a number that no fragment has gets the same answer.
type FragmentNumber = Integer where it.sign() > 0, "has to be at least 1"

type ViewFormat = svg | ppm
type MapFormat = svg | csv

data Clearance {
  margin: Margin = 0,  // keep this far from the bone, in millimeters with --cell, or else in cells
}

Command is cli.Cli
InventOptions is cli.Cli { out as "-o --out FILE" }

ViewOptions is cli.Cli {
  turn as "--turn DEGREES",
  tilt as "--tilt DEGREES",
  opacity as "--opacity PERCENT",
  width as "--width PIXELS",
  format as "--format",
  out as "-o --out FILE"
}

DepthOptions is cli.Cli {
  face as "--face", fragment as "--fragment N", format as "--format", out as "-o --out FILE"
}

HistogramOptions is cli.Cli {
  air as "--air DENSITY", under as "--under DENSITY", smooth as "--smooth N"
}

Clearance is cli.Cli { margin as "--margin LENGTH" }

// Refuses an input that the output would replace, even one that's redirected to standard input.
fn open_input(file: cli.FileOrDash, out: cli.File?) -> io.Reader {
  refusal = Failure.bad_input("--out would overwrite the readings")
  if file.path() is some(path) {
    if out is some(output) and io.is_same_file(path, output.path()) { fail refusal }
    return io.reader(path)
  }

  redirected = io.open_stdin() else return io.stdin()
  if out is some(output)
      and io.stat(output.path()) is some(existing)
      and redirected.stat().is_same_file(existing) {
    fail refusal
  }

  redirected.into_reader()
}

fn read_block(slices: Slices, out: cli.File? = none) -> Block {
  if is_shuffled(slices.map(file => file.text())) {
    Log.line("fossil: warning: the files are stacked as given, but their numbers are out of order.")
  }

  var parser = Parser.new()
  for file in slices {
    name = if file.file() is none { "standard input" } else { file.text() }
    var line_number = 0
    {
      open_input(file, out).each_line(line => {
        line_number += 1
        parser.add_line(line)
      })

      parser.end_file()
    } catch e {
      fail match e {
        Problem(:no_readings) => Failure.bad_input("{name}: {Problem.no_readings.message()}")
        Problem(problem) => Failure.bad_input("{name}, line {line_number}: {problem.message()}")
        io.Error(error) => Failure.bad_input("{error}")
        Failure(failure) => failure
      }
    }
  }

  parser.finish()
}

// Reads a block and surveys it, with any warnings on standard error.
fn read_and_examine(slices: Slices, scan: Scan, out: cli.File? = none) -> Examined {
  examined = examine(read_block(slices, out), scan)
  if examined.air_warning is some(lines) {
    io.print_error("fossil: warning: {lines.replace("\n", " ")}")
  }

  if examined.survey.has_more_bone_than_stone() {
    Log.line("fossil: warning: there's more bone than stone. Check --bone, --air and --threshold.")
  }

  examined
}

// Saves what `fill` adds, or prints it if there's no file.
fn deliver(out: cli.File?, fill: fn(fn([u8]) fails io.Error) fails io.Error) {
  save_or_print(out?.path(), fill) catch e {
    fail if e.reason is :exists {
      Failure.bad_input("{e.path} may hold readings. Remove it first, or give --out another name")
    } else {
      Failure.write_failed("can't write: {e}")
    }
  }
}

// Fails with `exists` if that could replace readings, whether or not this run has read them.
fn save_or_print(out: Path?, fill: fn(fn([u8]) fails io.Error) fails io.Error) {
  path = out else return io.with_stdout(fill)
  if io.stat_no_follow(path) is none and save_if_free(path, fill) { return }
  if not may_replace(path) { fail io.error(path, :exists) }
  io.save_or_print(path, fill)
}

// Returns false if the name is taken, even by a file that another program saves meanwhile.
fn save_if_free(path: Path, fill: fn(fn([u8]) fails io.Error) fails io.Error) -> Bool {
  var contents = List<u8>()
  fill(piece => contents.extend(piece))
  io.save_new(path, contents) catch io.Error { reason: :exists, .. } { return false }
  true
}

// A pipe or a terminal holds nothing to lose, and a folder can't be written.
fn may_replace(path: Path) -> Bool {
  existing = io.stat(path) else return true
  if existing.kind is :pipe | :socket | :char_device | :folder { return true }
  file = io.open(path)
  outputs.is_expendable(file.reader(max_bytes: outputs.sample_size).read_all())
}

fn print(text: Str) { deliver(none, add => add(text)) }

// The extension of the output's name, or "svg" if it's printed.
fn implied_format(out: cli.File?) -> Text {
  file = out else return "svg"
  (file.text().cut_last('.').1 else "").lower_ascii()
}

fn chart_densities(slices: Slices, options: HistogramOptions) {
  block = smoothing.smooth(Frozen.of(read_block(slices)), options.smooth, options.air)
  var readings = solid_readings(block.value, options.air)
  if options.under is some(limit) { readings.retain(reading => reading < limit) }
  if readings.is_empty() {
    fail Failure.bad_input("no reading is left to chart, so --under is too low")
  }

  print(report.density_charts(split.analyze(readings)))
}

fn print_survey(slices: Slices, scan: Scan, margin: Margin) {
  examined = read_and_examine(slices, scan)
  zone = Zone(examined.survey, margin, scan.scale())
  maps = Face.all.map(face => depth.measure(zone, face))
  fragments = report.fragments_table(examined.survey, scan.scale())
  print(report.summary(examined, zone) + fragments + report.cover_table(maps, zone))
}

fn draw_view(slices: Slices, scan: Scan, options: ViewOptions) {
  format = options.format
    else ViewFormat.from_name(implied_format(options.out))
    else fail Failure.bad_input("--out has to end in .svg or .ppm, unless you give --format")

  examined = read_and_examine(slices, scan, options.out)
  viewpoint = Viewpoint { turn: options.turn, tilt: options.tilt }
  camera = Camera(examined.block.grid, scan.scale(), viewpoint, options.width)
  view = render.render(examined.survey, examined.block.readings, camera, options.opacity)
  note = report.footnote(examined)
  file = match format {
    :svg => view_sheet.draw(view, camera, examined.survey, scan.scale(), note).into_bytes()
    :ppm => view.picture.ppm()
  }

  deliver(options.out, add => add(file))
  io.print_error(note.summary.trim_end())
}

fn kept_fragment(survey: Survey, asked: FragmentNumber) -> Int {
  // Every kept fragment can be mapped, and nothing else can.
  claim succeeds == (survey.sizes.get(asked.value() - 1) is some(size) and size >= survey.smallest)
  claim if succeeds { result == asked.value() }

  if asked.to_int() is some(number) and number <= survey.sizes.size and survey.is_kept(number) {
    return number
  }

  kept = survey.totals().kept.fragments.with_noun("fragment was", "fragments were")
  fail Failure.bad_input("--fragment {asked} isn't in the survey's table, where {kept} kept")
}

fn map_depth(slices: Slices, scan: Scan, margin: Margin, options: DepthOptions) {
  format = options.format
    else MapFormat.from_name(implied_format(options.out))
    else fail Failure.bad_input("--out has to end in .svg or .csv, unless you give --format")
  if format is :csv and options.face is none { fail Failure.bad_input("a CSV map needs --face") }

  examined = read_and_examine(slices, scan, options.out)
  faces = Face.all.filter(face => options.face is none or options.face == face)
  fragment = options.fragment.map(asked => kept_fragment(examined.survey, asked))
  zone = Zone(examined.survey, margin, scan.scale(), fragment)
  maps = faces.map(face => depth.measure(zone, face))
  note = report.footnote(examined, zone)
  text = match format {
    :svg => depth_sheet.draw(maps, zone, note)
    :csv => maps[0].csv(scan.scale())
  }

  deliver(options.out, add => add(text))
  io.print_error(note.summary.trim_end())
}

fn run(command: Command) {
  match command {
    :invent(options) => {
      invented = practice.invent(options.seed, options.columns, options.contrast)
      deliver(options.out, add => write_slices(invented.grid, invented.readings, add))
    }
    :histogram(slices, options) => chart_densities(slices, options)
    :survey(slices, scan, clearance) => print_survey(slices, scan, clearance.margin)
    :view(slices, scan, options) => draw_view(slices, scan, options)
    :depth(slices, scan, clearance, options) => map_depth(slices, scan, clearance.margin, options)
    :labels(slices, scan) => {
      examined = read_and_examine(slices, scan)
      deliver(none, add => write_slices(examined.survey.grid, examined.survey.numbers, add))
      io.print_error(report.summary(examined).trim_end())
    }
  }
}

fn report_error(exit_code: u8, message: Str) -> u8 {
  io.report(exit_code, "fossil: {system.unquoted_line(message)}")
}

fn main() -> u8 {
  command = cli.read<Command>("fossil") catch e { return cli.report(e) }
  run(command) catch failure {
    return match failure {
      :no_clear_split(message) | :may_be_air(message) => report_error(1, message)
      :bad_input(message) => report_error(2, message)
      :write_failed(message) => report_error(3, message)
    }
  }

  0
}
