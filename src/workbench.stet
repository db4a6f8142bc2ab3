// Carries out commands, and prints what they did.
import screen_io { Interrupted }
import ./bitmap { Bitmap, Mask }
import ./bits
import ./blit
import ./command { Command, Mistake }
import ./dump
import ./geometry { Rect }
import ./help
import ./operation { Operation }
import ./pattern { Paint }
import ./plan { Blit, Layout, Plan }
import ./reach { Reach }
import ./region { Region, Term }
import ./user { User }

part outcome

// Checking for Ctrl-C at every line would slow a narrow dump by a quarter.
const bytes_between_checks = 1024

pub type Workbench {
  screen: Bitmap? = none,
  masks: Map<Text, Mask> = Map(),
  clip: Region? = none,
  exposed: Region = Region.empty(),  // by the last blit
  pub readonly has_quit: Bool = false,
}

pub fn Workbench.new() -> Workbench { Workbench {} }

pub fn Workbench.mask_names(self) -> List<Text> { @masks.keys() }

pub fn Workbench.run(edit self, line: Str, edit user: User) {
  // The line's command does just what it should to all that the workbench holds.
  claim if succeeds {
    parsed = command.parse(line, (old @screen)?.bounds())
    is_outcome(parsed, old self, has_yes: last User.confirm returned true, after: self)
  }

  // A blit over the whole screen needs a yes that was given for this very line.
  claim before blit.draw(screen, layout) {
    if layout.blit.covers(screen, layout.clip) { last User.confirm returned true }
  }

  // Only such a blit asks, and it asks once.
  claim User.confirm.calls.size <= 1
  claim if succeeds {
    parsed = command.parse(line, (old @screen)?.bounds())
    (User.confirm called) == (parsed is some(given) and is_whole_screen_blit(given, old self))
  }

  // What must never happen, worded without the rules: a no that changes something, or a blit that
  // changes every pixel without a yes.
  claim if User.confirm returned false { identical(self, old self) }
  claim if command.parse(line, (old @screen)?.bounds()) returns some(:blit(_, _, _, _)) {
    if has_changed_every_pixel(old @screen, @screen) { succeeds and User.confirm returned true }
  }

  // A command is refused if it can't be carried out or its question gets no answer, and only then.
  claim if command.parse(line, (old @screen)?.bounds()) returns parsed {
    fails == ((parsed is some(given) and not is_possible(given, old self)) or User.confirm failed _)
  }

  // A line with a mistake in it changes nothing.
  claim if fails { identical(self, old self) }

  parsed = command.parse(line, @screen?.bounds()) else return
  match take parsed {
    :screen(width, height, depth) => {
      @screen = Bitmap(width, height, depth)
      @clip = none
      @exposed = Region.empty()
      Console.print("{width} by {height} pixels, {depth.with_noun("bit", "bits")} each")
    }
    :fill(area, paint) => @fill(area, paint, edit user)
    :fill_exposed(paint) => @fill_exposed(paint, edit user)
    :define_mask(name, mask) => {
      Console.print("a mask of {mask.width} by {mask.height} pixels")
      @masks[name] = mask
    }
    :show_mask(name) => {
      mask = find_mask(@masks, name)
      print_dump(mask, mask.bounds(), edit user)
    }
    :set_clip(terms) => @set_clip(terms, edit user)
    :remove_clip => @remove_clip(edit user)
    :show_clip => @show_clip(edit user)
    :blit(operation, source, destination, mask) =>
      @blit(operation, source, destination, mask, edit user)
    :show(area) => @show(area, edit user)
    :help => Console.print(help.text())
    :quit => @has_quit = true
  }
}

fn Workbench.fill(edit self, area: Rect, paint: Paint, edit user: User) {
  claim fails == not is_possible(:fill(area, paint), old self)
  claim if succeeds {
    is_outcome(:fill(area, paint), old self, has_yes: false, after: self)
  }

  edit screen = @screen else fail command.no_screen()
  check_fits(paint, screen)
  print_filled(pattern.fill(edit screen, area, paint, @clip), edit user)
}

fn Workbench.fill_exposed(edit self, paint: Paint, edit user: User) {
  claim fails == not is_possible(:fill_exposed(paint), old self)
  claim if succeeds {
    is_outcome(:fill_exposed(paint), old self, has_yes: false, after: self)
  }

  edit screen = @screen else fail command.no_screen()
  check_fits(paint, screen)
  if @exposed.is_empty() { return Console.print("nothing is exposed") }

  // The clip may have changed since the blit, and no fill draws outside it.
  visible = if @clip is some(clip) { @exposed.intersection(clip) } else { @exposed }
  print_filled(pattern.fill(edit screen, screen.bounds(), paint, visible), edit user)
}

fn check_fits(paint: Paint, screen: Bitmap) {
  largest = bits.ones(screen.depth)
  if paint is :solid(value) and value > largest {
    fail Mistake { message: "{value} doesn't fit in a pixel, which holds at most {largest}" }
  }
}

// With no clip, the one box is the fill's summary, which Ctrl-C doesn't stop as it does a list.
// These two are inline to keep tiny fills fast.
inline fn print_filled(reached: Reach?, edit user: User) {
  match reached {
    none => report_nothing_left()
    some(:no_clip(box)) => Console.print(filled_line(box))
    some(:through_clip(boxes)) => print_boxes(boxes, edit user, filled_line)
  }
}

inline fn filled_line(box: Rect) -> Text { "filled {box.text()}" }

fn Workbench.set_clip(edit self, terms: [Term], edit user: User) {
  screen = @screen else fail command.no_screen()
  @clip = Region(terms, screen.width, screen.height)
  print_clip(@clip, edit user)
}

fn Workbench.remove_clip(edit self, edit user: User) {
  if @screen is none { fail command.no_screen() }
  @clip = none
  print_clip(@clip, edit user)
}

fn Workbench.show_clip(self, edit user: User) {
  if @screen is none { fail command.no_screen() }
  print_clip(@clip, edit user)
}

fn print_clip(clip: Region?, edit user: User) {
  boxes = clip?.boxes() else return Console.print("no clip")
  Console.print("a clip of {boxes.size} {if boxes.size == 1 { "box" } else { "boxes" }}")
  print_boxes(boxes, edit user, box => box.text())
}

fn Workbench.blit(
  edit self,
  operation: Operation,
  source: Rect,
  destination: Rect,
  mask_name: Text?,
  edit user: User,
) {
  claim if succeeds {
    given = Command.blit(operation, source, destination, mask_name)
    is_outcome(given, old self, has_yes: last User.confirm returned true, after: self)
  }

  claim if has_changed_every_pixel(old @screen, @screen) { succeeds and User.confirm returned true }

  edit screen = @screen else fail command.no_screen()
  mask: read Mask? = if mask_name is some(name) { find_mask(@masks, name) } else { none }
  request = Blit { operation, source, destination, mask }
  layout = request.lay_out(screen, @clip) else return @finish_empty_blit()
  if layout.needs_confirmation(screen)
      and not user.confirm("This blit covers the whole screen. Apply it?") {
    return Console.print("skipped")
  }

  blit.draw(edit screen, layout)
  @exposed = layout.exposed()
  print_blit(layout, @exposed, screen, edit user)
}

// Unlike a blit that's refused or skipped, one that reaches nothing counts as the last blit.
fn Workbench.finish_empty_blit(edit self) {
  @exposed = Region.empty()
  report_nothing_left()
}

fn find_mask(masks: Map<Text, Mask>, name: Str) -> read Mask {
  masks.get(name) else fail Mistake { message: "there's no mask named `{name}`" }
}

fn print_blit(layout: Layout, exposed: Region, screen: Bitmap, edit user: User) {
  require screen.bounds() == layout.screen_bounds

  plan = layout.plan
  Console.print(summary(layout.blit, plan))
  if layout.reach is :through_clip(boxes) {
    print_boxes(boxes, edit user, box => "box {plan.within(box).source().text()} to {box.text()}")
    print_boxes(exposed.boxes(), edit user, box => "exposed {box.text()}")
  }

  print_dump(screen, layout.bounds, edit user)
}

fn summary(request: Blit, plan: Plan) -> Text {
  (source, destination) = (plan.source(), plan.destination())
  note = if source == request.source and destination == request.destination {
    ""
  } else {
    " (clipped)"
  }

  "{plan.operation.word} {source.text()} to {destination.text()}{note}: {plan.direction().description}"
}

fn Workbench.show(self, area: Rect, edit user: User) {
  claim fails == (@screen is none)

  screen = @screen else fail command.no_screen()
  part = area.part_on_screen(screen.width, screen.height) else return report_nothing_left()
  print_dump(screen, part, edit user)
}

fn print_dump(image: Bitmap, area: Rect, edit user: User) {
  proved require area.is_inside(image.bounds())

  print_until_interrupted(edit user, print => dump.each_line(image, area, print))
}

fn print_boxes(boxes: [Rect], edit user: User, describe: fn(Rect) -> Text) {
  print_until_interrupted(edit user, print => for box in boxes { print(describe(box)) })
}

// It's inline so that the prover sees what each caller knows about its closure's values.
inline fn print_until_interrupted(
  edit user: User,
  each_line: fn(fn(Str) fails Interrupted) fails Interrupted,
) {
  var bytes_until_check = 0
  each_line(line => {
    if bytes_until_check <= 0 {
      if user.has_interrupted() { fail Interrupted {} }
      bytes_until_check = bytes_between_checks
    }

    Console.print(line)
    bytes_until_check -= line.size
  }) catch Interrupted(_) {}
}

fn report_nothing_left() { Console.print("nothing is left after clipping") }
