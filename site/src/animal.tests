// Whether a place is in one of a figure's slices.
pub fn is_in_figure(at: Vec2, figure: Figure) -> Bool {
  figure.slices.any(slice => slice.overlaps(Patch.around([at])))
}
