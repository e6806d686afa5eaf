// sunlot SITE
//
// Exits with 1 for a mistake in the site, with 2 for a wrong option or a file that can't be read,
// and with 3 if the report couldn't be written.
import cli
import io
import system
import ./report { report }
import ./search { Effort }
import ./site_file
import ./study { Study }

// Finds a roomy building for a lot that leaves each neighboring window its required sunshine.
data Options {
  site: cli.FileOrDash,  // the site as JSON, or - for standard input
  effort: Effort = 1,    // search N times as long
}

Options is cli.Cli { site as "SITE" }

fn main() -> u8 {
  options = cli.read<Options>("sunlot") catch e { return cli.report(e) }
  source = io.reader_or_stdin(options.site.path()).read_all() catch e {
    return io.report(2, "sunlot: {e}")
  }

  site = site_file.parse(source) catch e {
    return io.report(1, "sunlot: {system.unquoted_line(e.reason)}")
  }

  io.write_stdout(report(site, Study(site, options.effort))) catch e {
    return io.report(3, "sunlot: the report is incomplete: {e}")
  }

  0
}
