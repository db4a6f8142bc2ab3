// Carries out commands, and prints what they did.
import ./bitmap { Bitmap }
import ./bits
import ./blit
import ./command { Command, Mistake }
import ./dump
import ./geometry { Rect }
import ./operation { Operation }
import ./pattern { Paint }
import ./plan { Blit, Plan }

pub type Workbench { screen: Bitmap? = none, pub readonly has_quit: Bool = false }

pub fn Workbench.new() -> Workbench { Workbench {} }

pub fn Workbench.run(edit self, line: Str) {
  // A line with a mistake in it changes nothing.
  claim if fails { self == old self }

  parsed = command.parse(line, @screen?.bounds()) else return
  match parsed {
    :screen(width, height, depth) => {
      @screen = Bitmap(width, height, depth)
      Console.print("{width} by {height} pixels, {depth.with_noun("bit", "bits")} each")
    }
    :fill(area, paint) => @fill(area, paint)
    :blit(operation, source, destination) => @blit(operation, source, destination)
    :show(area) => @show(area)
    :quit => @has_quit = true
  }
}

fn Workbench.fill(edit self, area: Rect, paint: Paint) {
  edit screen = @screen else fail command.no_screen()
  largest = bits.ones(screen.depth)
  if paint is :solid(value) and value > largest {
    fail Mistake { message: "{value} doesn't fit in a pixel, which holds at most {largest}" }
  }

  part = area.clipped(screen.width, screen.height) else return report_nothing_left()
  pattern.fill(edit screen, area, paint)
  Console.print("filled {part.text()}")
}

fn Workbench.blit(edit self, operation: Operation, source: Rect, destination: Rect) {
  edit screen = @screen else fail command.no_screen()
  request = Blit { operation, source, destination }
  plan = request.plan(screen) else return report_nothing_left()
  blit.by_words(edit screen, request)
  Console.print(summary(request, plan))
  print_dump(screen, plan.destination())
}

fn summary(request: Blit, plan: Plan) -> Text {
  (source, destination) = (plan.source(), plan.destination())
  note = if source == request.source and destination == request.destination {
    ""
  } else {
    " (clipped)"
  }

  "{plan.operation.word} {source.text()} to {destination.text()}{note}: {plan.direction().description}"
}

fn Workbench.show(self, area: Rect) {
  screen = @screen else fail command.no_screen()
  part = area.clipped(screen.width, screen.height) else return report_nothing_left()
  print_dump(screen, part)
}

fn print_dump(image: Bitmap, area: Rect) {
  dump.each_line(image, area, line => Console.print(line))
}

fn report_nothing_left() { Console.print("nothing is left after clipping") }
