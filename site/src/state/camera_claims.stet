// What the camera promises. These are tried at every frame of every page test.
part of camera

// The visitor is never told that they see all of space when they don't.
tested claim if @shows_all { @lens.size.x >= 512 and @lens.size.y >= 256 }

// At home, each dot of the chosen shape is in the window.
tested claim if @course is :home and @is_wide_and_centered {
  challenge.outline.all(dot => (@lens.uv_of(@lens.offset_of(dot)) - 0.5).max_abs_component() < 0.5)
}

// In the opening view at the start, every dot of the chosen shape can be seen and touched.
tested claim if @course is :home
    and clock.is_at_start
    and not @has_asked_for_all
    and @has_settled
    and @is_window_large_enough {
  challenge.outline.all(dot => viewport.screen.is_clear(dot, @lens))
}

// Until the visitor moves the view, the lit specks and their patch can be seen. If the view is as
// far out as it goes, at least their center can.
tested claim if @course is :knot
    and @has_settled
    and @is_window_large_enough
    and aims.knot_subject is some(lit) {
  viewport.screen.is_clear(lit.heart, @lens)
    and (@goal.zoom == viewport.farthest_zoom or is_all_clear())
}

// This looks at each speck, and not at the rectangle around them that the camera aims by.
fn is_all_clear() -> Bool {
  (aims.patch_places + aims.lit_places).all(
    place => viewport.screen.is_clear(as_drawn(place), @lens)
  )
}

// A glide never quite arrives. Within these, nothing in a window 2,000 pixels wide is more than
// three pixels from where it will rest, and no aim leaves less than that beside a control.
const settled_zoom_error: F32 = 0.002
const settled_pixels: F32 = 1

live has_settled = not clock.is_moving
  and (@aim.zoom / @goal.zoom - 1).abs() < settled_zoom_error
  and (@lens.offset_of(@goal.center) * viewport.screen.size / @lens.size).length() < settled_pixels

// A shape needn't wait for the camera or the clock to settle. It's fitted with 4% to spare, which
// is enough for a view that's this much too close and this far from the middle.
const spare_zoom: F32 = 1.01
const spare_cells: F32 = 1

live is_wide_and_centered = {
  fitted_zoom = if @has_asked_for_all { viewport.farthest_zoom } else { aims.opening_zoom }
  @aim.zoom < fitted_zoom * spare_zoom and @lens.offset_of(space_middle).length() < spare_cells
}

// These are a small phone upright and on its side. In less, the controls may leave no room.
const smallest_windows: List<Vec2> = [vec2(360, 550), vec2(660, 360)]

live is_window_large_enough =
  smallest_windows.any(least => viewport.screen.size.max(least) == viewport.screen.size)
