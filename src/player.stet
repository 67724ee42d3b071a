// Prints a film, in whole lines.
import ./scene { Film }

// Prints the main frames one below another, with no waiting.
pub fn print_strip(film: Film, is_colored: Bool) {
  for frame in film.scenes {
    if not frame.is_panel { continue }
    picture = frame.draw(film.land)
    lines = if is_colored { picture.colored_lines() } else { picture.plain_lines() }
    Console.print(lines.join("\n") + "\n")
  }
}
