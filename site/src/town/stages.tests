import /site/src/geometry { cell_at, plot_at }
import ./fair

test "a stage, its seating and the fairground keep to their plots" {
  plot = plot_at(10, 20, 9, 9)
  built = each(
    build(:poppy, plot),
    seating(plot, vec2(9.5, 16.0), cream),
    fair.terrace(plot, cream),
    fair.banners(plot, [cream]),
    fair.big_wheel(plot, [cream]),
  )
  expect built.parts.all(part => not part.pieces.is_empty())
  expect built.parts.all(part => part.pieces.all(piece => plot.covers(cell_at(piece.center.xy()))))
}

test "every chair in a bank faces the stage" {
  stage = vec2(9.5, 16.0)
  seats = seating(plot_at(10, 20, 5, 4), stage, cream).parts[1].pieces
  expect seats.size > 400
  expect seats.all(seat => {
    seat.down.xy().normalize_or_zero().dot((seat.center.xy() - stage).normalize_or_zero()) > 0.99
  })
}

test "a quarter turn takes the wheel's eastern car to the bottom" {
  plot = plot_at(10, 20, 7, 7)
  (hub, car) = (fair.hub_of(plot), fair.big_wheel(plot, [cream]).parts[3].pieces[0])
  turned = fair.Wheel { hub, angle: pi / 2.0 }.turned(car)
  expect (pieces.flatten(car.center - hub) - vec2(2.9, 0.0)).length() < 0.01
  expect (pieces.flatten(turned.center - hub) - vec2(0.0, 2.9)).length() < 0.01
}
