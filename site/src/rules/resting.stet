// How a cow picks her resting place.
import json { Json }
import ./bonds { Bonds }
import ./cows { Cow, herd_size }
import ./herd { Herd }
import ./village { Place, Spot }

pub const favorite_ground_worth = 3

pub table Weather | shade_worth: Int {
  cloudy          | 1
  sunny           | 2
  scorching       | 3
}

pub Weather is Json

pub type Pasture = Place where not it.is_road

pub const pastures: List<Pasture> = Place.all.filter_map(place => Pasture.of(place))

// What the player does for the herd on one day.
pub data Care is Json { brushed: Cow? = none, shaded: Pasture? = none }

// All that the cows weigh up, apart from where the others are.
pub data Conditions { bonds: Bonds, weather: Weather, care: Care, closed: Pasture? = none }

// Why a cow likes a place.
pub data Appeal { ground: Int, road: Int, shade: Int, company: Int }

pub fn Appeal.total(self) -> Int { @ground + @road + @shade + @company }

// A cow gets up and lies down at `to`, which she likes better by `gain`.
pub data Move { cow: Cow, to: Spot, gain: Int }

// This is the README's table of scores, which the claims go by. It shares no code with `appeal`, so
// that one slip can't change both.
spec fn score(herd: Herd, today: Conditions, cow: Cow, place: Place) -> Int {
  comfort(today, cow, place) + hearts_in(herd, today.bonds, cow, place)
}

spec fn comfort(today: Conditions, cow: Cow, place: Place) -> Int {
  ground = if place.ground == cow.favorite { 3 } else { 0 }
  minds_the_grit = today.care.brushed == cow and place != :crossroads
  road = if not place.is_road { 0 } else if minds_the_grit { -1 } else { 2 }
  shade = match today.weather {
    _ if today.care.shaded != place => 0
    :cloudy => 1
    :sunny => 2
    :scorching => 3
  }

  ground + road + shade
}

spec fn hearts_in(herd: Herd, bonds: Bonds, cow: Cow, place: Place) -> Int {
  Cow.all.sum(other => if herd.place(other) == place { bonds.between(cow, other) } else { 0 })
}

pub fn appeal(herd: Herd, today: Conditions, cow: Cow, place: Place) -> Appeal {
  claim result.ground + result.road + result.shade + result.company
    == score(herd, today, cow, place)
  claim (result.company == 0) == not has_friend_in(herd, today.bonds, cow, place)

  Appeal {
    ground: if place.ground == cow.favorite { favorite_ground_worth } else { 0 },
    road: road_worth(place, today.care.brushed == cow),
    shade: if today.care.shaded == place { today.weather.shade_worth } else { 0 },
    company: company(herd, today.bonds, cow, place),
  }
}

// A lane's grit gives a good scratch, but a brushed cow would rather keep her coat clean. The
// crossroads is smooth and warm, so brushing makes no difference there.
table road_worth(place: Place, is_brushed: Bool) -> Int {
  :crossroads                      | _     => 2
  :hay_lane or :ford or :mill_lane | false => 2
  :hay_lane or :ford or :mill_lane | true  => -1
  _                                | _     => 0
}

// Adds up a cow's hearts for the cows who are already in a place.
fn company(herd: Herd, bonds: Bonds, cow: Cow, place: Place) -> Int {
  claim result >= 0
  claim (result > 0) == has_friend_in(herd, bonds, cow, place)

  Cow.all.sum(other => if herd.place(other) == place { bonds.between(cow, other) } else { 0 })
}

pub spec fn has_friend_in(herd: Herd, bonds: Bonds, cow: Cow, place: Place) -> Bool {
  any friend: Cow {
    friend != cow and herd.place(friend) == place and bonds.between(cow, friend) > 0
  }
}

// Whether a spot is free and isn't closed, and is one that she'd get up for if it were better than
// her own.
spec fn is_open_to(herd: Herd, today: Conditions, cow: Cow, spot: Spot) -> Bool {
  herd.is_free(spot)
    and today.closed != spot.place
    and (herd.place(cow) != :crossroads or has_friend_in(herd, today.bonds, cow, spot.place))
}

spec fn gain_from(herd: Herd, today: Conditions, cow: Cow, place: Place) -> Int {
  score(herd, today, cow, place) - score(herd, today, cow, herd.place(cow))
}

// Whether the move is to a spot that's open to the cow, and that she likes better than her own.
spec fn is_wanted(herd: Herd, today: Conditions, move: Move) -> Bool {
  is_open_to(herd, today, move.cow, move.to)
    and move.gain == gain_from(herd, today, move.cow, move.to.place)
    and move.gain > 0
}

// Whether this is the move that comes next. No cow has more to gain anywhere, and a tie goes by the
// cows' names and then by the order of the places.
pub spec fn is_next(herd: Herd, today: Conditions, move: Move) -> Bool {
  is_wanted(herd, today, move) and every cow: Cow { gives_way(herd, today, cow, move) }
}

spec fn gives_way(herd: Herd, today: Conditions, cow: Cow, move: Move) -> Bool {
  every spot: Spot {
    if is_open_to(herd, today, cow, spot) {
      outranks(move, cow, spot.place, gain_from(herd, today, cow, spot.place))
    }
  }
}

spec fn outranks(move: Move, cow: Cow, place: Place, gain: Int) -> Bool {
  if move.gain != gain { return move.gain > gain }
  if move.cow != cow { return Int(move.cow) < Int(cow) }
  Int(move.to.place) <= Int(place)
}

// Whether no spot that's open to a cow beats her own.
pub spec fn is_content(herd: Herd, today: Conditions, cow: Cow) -> Bool {
  every spot: Spot {
    if is_open_to(herd, today, cow, spot) { gain_from(herd, today, cow, spot.place) <= 0 }
  }
}

// Returns the move that a cow would make now, or none if she's content.
pub fn wish(herd: Herd, today: Conditions, cow: Cow) -> Move? {
  // She only moves to a free spot that she likes better.
  claim if result is some(move) {
    move.cow == cow
      and herd.is_free(move.to)
      and move.gain == gain_from(herd, today, cow, move.to.place)
      and move.gain > 0
  }

  // A closed pasture never tempts her.
  claim if result is some(move) { today.closed != move.to.place }

  // The cow in the crossroads moves only for company that she likes.
  claim if result is some(move) and herd.place(cow) == :crossroads {
    has_friend_in(herd, today.bonds, cow, move.to.place)
  }

  // She never passes over a better spot, and of two places that are as good, she picks the first.
  claim match result {
    some(move) => gives_way(herd, today, cow, move)
    none => is_content(herd, today, cow)
  }

  here = appeal(herd, today, cow, herd.place(cow)).total()
  var best: Move? = none
  for place in Place.all {
    if today.closed == place { continue }
    there = appeal(herd, today, cow, place)
    if herd.place(cow) == :crossroads and there.company == 0 { continue }
    gain = there.total() - here
    if gain > (best?.gain else 0) and herd.free_spot(place) is some(to) {
      best = Move { cow, to, gain }
    }
  }

  best
}

// The cow with the most to gain gets up first, and a tie goes by their names.
pub fn next_move(herd: Herd, today: Conditions) -> Move? {
  claim match result {
    some(move) => wish(herd, today, move.cow) == move
    none => every cow: Cow { wish(herd, today, cow) is none }
  }

  claim match result {
    some(move) => is_next(herd, today, move)
    none => every cow: Cow { is_content(herd, today, cow) }
  }

  var keenest: Move? = none
  for cow in Cow.all {
    move = wish(herd, today, cow) else continue
    if move.gain > (keenest?.gain else 0) { keenest = move }
  }

  keenest
}

// Lets the cows move, one at a time, until all of them are content. Returns the moves in order.
//
// That can't go on forever, since each move raises the herd's `ease`, and that has a ceiling.
pub fn settle(edit herd: Herd, today: Conditions) -> List<Move> {
  claim terminates
  claim never panics
  claim every cow: Cow { wish(herd, today, cow) is none }

  // The herd makes the moves that its cows choose, each in its turn, and no others.
  claim are_in_turn(old herd, today, result)
  claim herd == after_moves(old herd, result)
  claim every cow: Cow { is_content(herd, today, cow) }

  // A cow ends up elsewhere only by a move of her own, and leaves the crossroads only for a friend.
  claim every cow: Cow {
    herd.spot(cow) == old herd.spot(cow) or chose_to_go(old herd, today.bonds, result, cow)
  }

  // Nobody goes into a closed pasture.
  claim every cow: Cow {
    today.closed != herd.place(cow) or herd.spot(cow) == old herd.spot(cow)
  }

  var moves = List<Move>()
  loop {
    // The prover can find these for itself, but only by its longest search.
    invariant herd == after_moves(old herd, moves) and are_in_turn(old herd, today, moves)

    // This limits the list of moves, so that proofs can count on this call's returning.
    invariant moves.size <= ease(herd, today) - least_ease
    decreases most_ease - ease(herd, today)

    move = next_move(herd, today) else return moves
    proof a_move_adds_ease(herd, today, move)
    herd.move(move.cow, move.to)
    moves.push(move)
  }
}

pub spec fn after_moves(herd: Herd, moves: [Move]) -> Herd {
  last = moves.last() else return herd
  after_moves(herd, moves[..moves.size - 1]).moved(last.cow, last.to)
}

// Whether each move is the one that comes next, once those before it have been made.
pub spec fn are_in_turn(herd: Herd, today: Conditions, moves: [Move]) -> Bool {
  every at in 0..moves.size { is_next(after_moves(herd, moves[..at]), today, moves[at]) }
}

// Whether one of the moves took a cow from the spot where she began. If that's in the crossroads, a
// friend of hers has to have been lying where she went, just as she got up.
pub spec fn chose_to_go(herd: Herd, bonds: Bonds, moves: [Move], cow: Cow) -> Bool {
  any at in 0..moves.size {
    moves[at].cow == cow
      and after_moves(herd, moves[..at]).spot(cow) == herd.spot(cow)
      and (herd.place(cow) != :crossroads
        or has_friend_in(after_moves(herd, moves[..at]), bonds, cow, moves[at].to.place))
  }
}

pub proof fn only_company_keeps_duchess_away(herd: Herd, today: Conditions) {
  claim if is_content(herd, today, :duchess) and every cow: Cow { herd.place(cow) != :crossroads } {
    has_friend_in(herd, today.bonds, :duchess, herd.place(:duchess))
  }

  spot = Spot { place: :crossroads, number: 0 }
  prove if every cow: Cow { herd.place(cow) != :crossroads } {
    is_open_to(herd, today, :duchess, spot)
  }

  prove score(herd, today, :duchess, spot.place) >= 5
}

// Comfort runs from -1 to 8, and no cow has more than 35 hearts for the other seven.
const least_ease = herd_size * -2
const most_ease = herd_size * (2 * 8 + 35)

spec fn ease(herd: Herd, today: Conditions) -> Int {
  claim least_ease <= result <= most_ease

  Cow.all.sum(cow => ease_of(herd, today, cow))
}

// The herd's sum meets each pair's hearts twice, so comfort is doubled to match.
spec fn ease_of(herd: Herd, today: Conditions, cow: Cow) -> Int {
  opaque

  2 * comfort(today, cow, herd.place(cow)) + hearts_in(herd, today.bonds, cow, herd.place(cow))
}

// Friendship is mutual, so the other cows gain as many hearts between them as the one who moves.
proof fn a_move_adds_ease(herd: Herd, today: Conditions, move: Move) {
  require is_wanted(herd, today, move)
  claim ease(herd.moved(move.cow, move.to), today) == ease(herd, today) + 2 * move.gain

  (from, to) = (herd.place(move.cow), move.to.place)
  after = herd.moved(move.cow, move.to)
  prove ease_of(after, today, move.cow)
    == 2 * comfort(today, move.cow, to) + hearts_in(herd, today.bonds, move.cow, to)
  prove every other: Cow {
    if other != move.cow {
      ease_of(after, today, other)
        == ease_of(herd, today, other)
          + (if herd.place(other) == to { today.bonds.between(move.cow, other) } else { 0 })
          - (if herd.place(other) == from { today.bonds.between(move.cow, other) } else { 0 })
    }
  }
}
