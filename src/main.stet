// tangle OLD NEW LINKS [-o FILE] [--expand] [--keep-order] [--only PATH]... [--changed]
//
// Reads the three files, and prints or saves the picture. Exits with 1 for a mistake in an input,
// with 2 for a wrong command line or a file that can't be read, and with 3 if the output was lost.
import cli
import io
import system
import ./comparison { Steps, compare }
import ./department { find_scope }
import ./links
import ./mistake { Mistake }
import ./outline
import ./picture
import ./plan { Plan }
import ./redirects { keep_changed }
import ./wording

// Draws a store's old and new category trees face to face, with their links untangled.
data Options {
  old_tree: cli.File,  // the old categories, as an indented outline
  new_tree: cli.File,  // the new categories, in the same form
  links: cli.File,     // a CSV file whose columns "old" and "new" name lowest categories
  out: cli.File?,      // save the SVG here instead of printing it
  expand: Bool,        // collapse no sections
  keep_order: Bool,    // leave the branches in the files' order
  // show just this category and what's linked to it, as in "Home > Kitchen"
  only: List<cli.AnyText>,
  changed: Bool,  // show just the links whose path changes, and the splits and merges
}

Options is cli.Cli {
  old_tree as "OLD", new_tree as "NEW", links as "LINKS", out as "-o --out", only as "--only PATH"
}

type Failure { exit_code: u8, message: Text }

fn read<T: Owned>(file: cli.File, parse: fn(Str) -> T fails Mistake) -> T {
  text = io.read_text(file.path()) catch e { fail Failure { exit_code: 2, message: "{e}" } }
  parse(text) catch e {
    fail Failure { exit_code: 1, message: "{file.text()}:{e.line}: {e.message}" }
  }
}

fn read_plan(options: Options) -> Plan {
  old_tree = read(options.old_tree, text => outline.parse(text))
  new_tree = read(options.new_tree, text => outline.parse(text))
  read(options.links, text => links.parse(text, old_tree, new_tree))
}

fn write_picture(options: Options, svg: Str) {
  if options.out is some(out) {
    for input in [options.old_tree, options.new_tree, options.links] {
      if io.is_same_file(input.path(), out.path()) {
        fail Failure { exit_code: 2, message: "--out is one of the inputs" }
      }
    }
  }

  io.save_or_print(options.out?.path(), add => add(svg))
}

fn run(options: Options) {
  plan = read_plan(options)
  var scope = find_scope(plan, options.only.map(path => path.text())) catch e {
    fail Failure { exit_code: 2, message: "--only \"{e.given}\": {e.reason}" }
  }

  if options.changed { scope = keep_changed(plan, scope) }
  comparison =
    compare(plan, scope, Steps { collapse: not options.expand, untangle: not options.keep_order })
  write_picture(options, picture.draw(plan, comparison)) catch io.Error(e) {
    fail Failure { exit_code: 3, message: "can't write the picture: {e}" }
  }

  io.print_error(wording.summary(plan, comparison))
}

fn main() -> u8 {
  options = cli.read<Options>("tangle") catch e { return cli.report(e) }
  run(options) catch failure {
    return io.report(failure.exit_code, "tangle: {system.unquoted_line(failure.message)}")
  }

  0
}
