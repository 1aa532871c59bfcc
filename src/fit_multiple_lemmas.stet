// Why the widths' first count and step show whether the rows bear out a stated multiple.
part of fit

proof fn misses_unless_borne_out(shapes: [Shape], rows: Int, progress: Progress, stated: Multiple) {
  require has_worked(progress, shapes, rows)
  claim misses_stated_width(shapes, rows, stated) == not stated.is_borne_out_by(progress.widths)

  widths = progress.widths
  if stated.is_borne_out_by(widths) { return }

  // One of the next two stated widths is missed.
  next = stated.edges + (max(widths.first - stated.edges, 0) / stated.repeat + 1) * stated.repeat
  missed = if is_in(widths, next) { next + stated.repeat } else { next }
  prove widths.first < missed <= max_large_count
    and is_stated(stated, missed)
    and not is_in(widths, missed)
}
