// One bolt, whose first three squares have a wear of 69, 70 and 100.
fn worn_bolt() -> Stock {
  var stock = Stock()
  stock.add_bolt(:woad)
  var rubs: List<u8> = [69, 70, 250]
  rubs.grow_by(81, 5)
  stock.wear(0, rubs, 30)
  stock
}

test "unpicking sorts the squares into scraps and waste" {
  var stock = worn_bolt()
  stock.unpick(0)
  expect not stock.is_whole(0)
  expect stock.waste().map(square => square.wear) == [70, 100]
  expect stock.scraps().size == 82 and stock.scraps().last() == 0
}

test "a square keeps its wear and its fading in its next garment" {
  var stock = worn_bolt()
  stock.unpick(0)
  stock.sew(:patch, [9, 0], :patchwork)
  expect stock.cloth_of(1).map(square => (square.wear, square.fade)) == [(5, 30), (69, 30)]
  expect stock.scraps().size == 80
}

test "only different squares from the scrap bag can be sewn" {
  var stock = worn_bolt()
  expect not stock.has_scraps([3, 4])
  stock.unpick(0)
  expect stock.has_scraps([3, 4])
  expect not stock.has_scraps([3, each(3, 1, -1, 84)])
}

test "dye hides one garment's fading, and leaves its wear" {
  var stock = worn_bolt()
  stock.add_bolt(:moss)
  stock.dye(0, :madder)
  expect stock.squares[0] == Square { wear: 69, fade: 0, dye: :madder, place: :garment(0, 0) }
  expect stock.cloth_of(1).all(square => square.dye == :moss)
}
