// What each command should do to the workbench. `Workbench.run` claims to do just this.
part of workbench

// `has_yes` is whether the user said yes to a question that was asked for this command.
spec fn is_outcome(parsed: Command?, before: Workbench, has_yes: Bool, after: Workbench) -> Bool {
  given = parsed else return identical(after, before)  // It's a blank line or a comment.
  is_next_screen(given, before, has_yes, after.screen)
    and are_next_masks(given, before, after.masks)
    and is_next_clip(given, before, after.clip)
    and is_next_exposed(given, before, has_yes, after.exposed)
    and after.has_quit == (before.has_quit or given is :quit)
}

spec fn is_next_screen(given: Command, before: Workbench, has_yes: Bool, after: Bitmap?) -> Bool {
  match given {
    :screen(width, height, depth) => after is some(screen)
      and screen.width == width
      and screen.height == height
      and screen.depth == depth
      and screen.is_blank()
    :fill(area, paint) => {
      (some(snapshot), some(screen)) = (before.screen, after) else return false
      pattern.is_result(area, paint, before.clip, snapshot, screen)
    }
    :fill_exposed(paint) => {
      (some(snapshot), some(screen)) = (before.screen, after) else return false
      screen.has_shape_of(snapshot) and every y in 0..screen.height {
        every x in 0..screen.width {
          screen.get(x, y)
            == if before.exposed.has(x, y) and region.lets_through(before.clip, x, y) {
              pattern.expected(snapshot.bounds(), paint, snapshot, x, y)
            } else {
              snapshot.get(x, y)
            }
        }
      }
    }
    :blit(_, _, _, _) => {
      (some(snapshot), some(screen)) = (before.screen, after) else return false
      request = requested_blit(given, before.masks) else return false
      if request.covers(snapshot, before.clip) and not has_yes { return screen == snapshot }
      blit.is_result(request, before.clip, snapshot, screen)
    }
    :set_clip(_) | :remove_clip | :show_clip => after == before.screen
    :define_mask(_, _) | :show_mask(_) | :show(_) | :help | :quit => after == before.screen
  }
}

spec fn are_next_masks(given: Command, before: Workbench, after: Map<Text, Mask>) -> Bool {
  :define_mask(name, mask) = given else return identical(after, before.masks)
  after.get(name) == mask
    and every other: Text { other == name or after.get(other) == before.masks.get(other) }
}

spec fn is_next_clip(given: Command, before: Workbench, after: Region?) -> Bool {
  if given is :screen(_, _, _) | :remove_clip { return after is none }
  :set_clip(terms) = given else return after == before.clip
  (some(screen), some(clip)) = (before.screen, after) else return false
  every x: Int, y: Int {
    clip.has(x, y) == (screen.has(x, y) and region.is_left_in(terms, x, y))
  }
}

spec fn is_next_exposed(given: Command, before: Workbench, has_yes: Bool, after: Region) -> Bool {
  if given is :screen(_, _, _) {
    return every x: Int, y: Int { not after.has(x, y) }
  }

  if given is not :blit(_, _, _, _) { return after == before.exposed }
  (some(screen), some(request)) =
    (before.screen, requested_blit(given, before.masks)) else return false
  if request.covers(screen, before.clip) and not has_yes { return after == before.exposed }
  every x: Int, y: Int {
    after.has(x, y) == request.exposes(screen, before.clip, x, y)
  }
}

// It's none for any other command, and for a blit whose mask doesn't exist.
spec fn requested_blit(given: Command, masks: Map<Text, Mask>) -> Blit? {
  :blit(operation, source, destination, mask_name) = given else return none
  name = mask_name else return Blit { operation, source, destination }
  Blit { operation, source, destination, mask: try masks.get(name) }
}

// Whether the workbench has the screen and the mask that a command needs, and its value fits.
spec fn is_possible(given: Command, bench: Workbench) -> Bool {
  match given {
    :fill(_, :solid(value)) | :fill_exposed(:solid(value)) =>
      bench.screen is some(screen) and value < 1 << screen.depth
    :fill(_, :pattern(_)) | :fill_exposed(:pattern(_)) | :show(_) => bench.screen is not none
    :set_clip(_) | :remove_clip | :show_clip => bench.screen is not none
    :blit(_, _, _, _) => bench.screen is not none and requested_blit(given, bench.masks) is not none
    :show_mask(name) => bench.masks.has(name)
    :screen(_, _, _) | :define_mask(_, _) | :help | :quit => true
  }
}

spec fn is_whole_screen_blit(given: Command, bench: Workbench) -> Bool {
  bench.screen is some(screen)
    and requested_blit(given, bench.masks) is some(request)
    and request.covers(screen, bench.clip)
}

spec fn has_changed_every_pixel(before: Bitmap?, after: Bitmap?) -> Bool {
  (some(snapshot), some(screen)) = (before, after) else return false
  screen.has_shape_of(snapshot) and every y in 0..screen.height {
    every x in 0..screen.width { screen.get(x, y) != snapshot.get(x, y) }
  }
}

// What must never happen, worded without the rules for clips and patterns: a repaint that changes a
// pixel which wasn't exposed, or leaves one that was any different from how `fill all` would.
pub proof fn repaints_just_what_was_exposed(
  paint: Paint,
  before: Workbench,
  repainted: Workbench,
  filled: Workbench,
) {
  require before.screen is some(screen)
    and is_outcome(:fill_exposed(paint), before, has_yes: false, after: repainted)
    and is_outcome(:fill(screen.bounds(), paint), before, has_yes: false, after: filled)
  claim (before.screen, repainted.screen, filled.screen)
      is (some(snapshot), some(screen), some(all))
    and every y in 0..snapshot.height {
      every x in 0..snapshot.width {
        if before.exposed.has(x, y) {
          screen.get(x, y) == all.get(x, y)
        } else {
          screen.get(x, y) == snapshot.get(x, y)
        }
      }
    }
}
