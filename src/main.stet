import cli
import io
import system
import ./made_up { Sky, Wind }
import ./options { Command, MakeSky }
import ./pgm

fn make_sky(options: MakeSky) {
  wind = Wind { x: options.wind.x, y: options.wind.y }
  sky = Sky { seed: options.seed, wind, grain: options.grain }
  for index in 0..options.frames {
    io.write_stdout(pgm.encode(sky.frame(options.width, options.height, index)))
  }
}

fn main() -> u8 {
  command = cli.read<Command>("cloudwarn") catch e { return cli.report(e) }
  {
    match command {
      :make_sky(options) => make_sky(options)
    }
  } catch e {
    return report(2, e.unquoted())
  }

  0
}

fn report(exit_code: u8, message: Str) -> u8 {
  io.report(exit_code, "cloudwarn: {system.unquoted_line(message)}")
}
