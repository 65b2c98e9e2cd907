import random
import ./forms { wide_entry, wide_line, wide_titles }
import ./outputs { recovered }
import ./printer

// The titles are as wide_titles has them, but ITEM is moved to the right.
fn with_item_moved(distance: Int, pages: [Text]) -> Text {
  titles = wide_titles.replace("ITEM{" ".repeat(distance)}", "{" ".repeat(distance)}ITEM")
  pages.map(page => "{titles}{page}").join("\u{c}")
}

test "a description under a centered title stays in its column on a nearly empty page" {
  (page, ending) = each(
    ("               at unit 2\n", ",V-1,Oil and bearings for the intake at unit 2,1.00"),
    (wide_line(["02/03/94", "V-2", "Gas"], "2.00"), ",V-2,Gas,2.00"),
  )

  expect (try recovered(with_item_moved(13, [wide_entry, page])).records.last()).ends_with(ending)
}

test "where the description's title is over its column makes no difference" (seed: u32) {
  var rng = random.new(seed), pages: List<Text> = [wide_entry.repeat(3)]
  for _ in 0..rng.between(1, 4) {
    var page = ""
    for _ in 0..rng.between(1, 3) {
      words = List.filled_by(rng.between(1, 4), _ => printer.pick(edit rng, ["a", "Oil", "seals"]))
      keys = if rng.chance(0.5) { "02/03/94  V-2" } else { "" }
      amount = if rng.chance(0.5) { "2.00" } else { "" }
      page.add(wide_line([keys, "", words.join(" ")], amount))
    }

    pages.push(page)
  }

  moved = with_item_moved(rng.between(1, 27), pages)
  trace(moved)
  expect recovered(moved) == recovered(with_item_moved(0, pages))
  outputs.expect_same_as_plain(moved, :decimal_point, 1)
}
