// Reads back the diagram of friendships.
import test_tabs { BrowserTab, css }
import ../art/layout { Point }
import ../rules/bonds { Bond }
import ../rules/cows { Cow }
import ../rules/puzzle { Puzzle }
import ../rules/season { set_weeks }
import ./helpers { hearts, open_surprise, open_week, position, read }

with test_tabs

test "the diagram has a line for each friendship, and marks the cows in the road" {
  tab = open_week(2)
  expect tab.count(css(".tie")) == 4
  expect (hearts(tab, "Duchess and Gertie"), hearts(tab, "Ember and Hazel")) == ("3", "1")
  expect read(tab, ".node.in-road") == "Custard | Duchess | Ember | Gertie"
  expect tab.attribute(css(".tie.hers"), "stroke-width") == "6"
  tab.press_in("About Ember", "enter")
  expect read(tab, ".count.hers text") == "3 | 1"
}

test "a line runs between the two cows whose bond it is" {
  tab = open_week(2)
  ends = ["About Duchess", "About Gertie"].map(
    cow => (tab.attribute(cow, "transform") else "").replace("translate(", "").replace(")", "")
  )
  expect tab.attribute(css(".tie.hers"), "d") == "M{ends[0]}L{ends[1]}"
}

fn distance(a: Point, b: Point) -> F64 { F64((a.x - b.x).pow(2) + (a.y - b.y).pow(2)).sqrt() }

// Picks each cow in turn, and checks that the diagram shows these bonds and no others.
fn expect_diagram(tab: BrowserTab, bonds: [Bond]) {
  for picked in Cow.all {
    tab.press_in("About {picked.title}", "enter")
    expect (tab.count(css(".tie")), tab.count(css(".count"))) == (bonds.size, bonds.size)
    expect read(tab, ".node[aria-pressed=true]") == picked.title
    nodes = Cow.all.map(cow => position(tab, css(".node", text: cow.title)))
    for bond in bonds {
      (from, to) = (nodes[Int(bond.a)], nodes[Int(bond.b)])
      whose = if picked == bond.a or picked == bond.b { ".hers" } else { ":not(.hers)" }
      line = css(".tie{whose}[d='M{from.x} {from.y}L{to.x} {to.y}']")
      expect tab.attribute(line, "stroke-width") == "{2 * bond.hearts}"

      number = css(".count{whose}[aria-label^='{bond.a.title} and {bond.b.title}:']")
      expect tab.texts(number) == ["{bond.hearts}"]
      expect is_along(position(tab, number), from, to)
    }
  }
}

// Whether a point is on a line, give or take rounding, and outside the cow's circle at each end.
fn is_along(at: Point, from: Point, to: Point) -> Bool {
  area = (to.x - from.x) * (at.y - from.y) - (to.y - from.y) * (at.x - from.x)
  length = distance(from, to)
  F64(area.abs()) / length < 1.5 and [from, to].all(end => 25.0 < distance(at, end) < length)
}

test "the second week's numbers are on their own lines, whichever cow is picked" {
  expect_diagram(open_week(2), [
    Bond { a: :bramble, b: :fig, hearts: 3 },
    Bond { a: :duchess, b: :gertie, hearts: 3 },
    Bond { a: :ember, b: :gertie, hearts: 3 },
    Bond { a: :ember, b: :hazel, hearts: 1 },
  ])
}

test "every bond has its own line and number, by morning, by evening and after a win" {
  set_time_limit(3m)
  number = each(4, 7)
  puzzle = set_weeks[number - 1].puzzle
  steps = puzzle.solution[..each(1, 2, puzzle.solution.size)]
  tab = open_week(number, steps)

  // An evening's diagram shows the bonds as they'll be after the night.
  game = puzzle.start().after(steps)
  expect_diagram(tab, game.after([:night(game.stalls)]).bonds.friendships())
}

test "all 28 bonds have their own lines and numbers, even those that cross the center" {
  set_time_limit(2m)
  friendships = Cow.all.flat_map(a => Cow.all[Int(a) + 1..].map(b => Bond {
    a,
    b,
    hearts: 1 + (Int(a) + Int(b)) % 5,
  }))

  expect_diagram(open_surprise(Puzzle { ..set_weeks[0].puzzle, friendships }), friendships)
}
