import /site/src/geometry { cell_at, plot_at }

// The heights of the middles of a part's pieces.
fn heights(part: structure.Part) -> List<F32> { part.pieces.map(piece => piece.center.z) }

test "a tent keeps to its plot, and each of its parts rises above the one that it rests on" {
  plot = plot_at(10, 20, 6, 6)
  tent = each(big_top(plot, cream), camp(plot, cream), marquee(plot, cream), market(plot, [cream]))
  for part in tent.parts {
    expect part.pieces.all(piece => plot.covers(cell_at(piece.center.xy())))
    if part.rests_on is some(under) {
      expect (heights(part).max() else 99.0) > (heights(tent.parts[under]).min() else 99.0)
    }
  }
}

test "a big top's lot has a load for each part, and its floor is the last to go" {
  tent = big_top(plot_at(10, 20, 6, 6), cream)
  var lot = tent.lot(false), order = List<structure.Kind>()
  expect lot.standing() == tent.piece_count()
  while lot.next_free() is some(load) {
    order.push(tent.parts[load].kind)
    lot.remove(load, lot.loads[load].standing)
  }

  expect order == [:flag, :lamp, :canvas, :pole, :chair, :floor]
}
