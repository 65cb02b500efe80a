// portfolio INSTANCE
import cli
import io
import ./fleet

// Reads a fleet instance.
data Options { instance: cli.File }

Options is cli.Cli { instance as "INSTANCE" }

fn main() -> u8 {
  options = cli.read<Options>("portfolio") catch e { return cli.report(e) }
  source = io.read(options.instance.path()) catch e { return io.report(2, "portfolio: {e}") }
  instance = fleet.parse(source) catch e {
    return io.report(2, "portfolio: {options.instance}: {e}")
  }

  Console.print("{instance.customers.size} customers")
  0
}
