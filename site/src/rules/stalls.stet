// Who shares a stall overnight. The barn has four stalls, each with two berths.
import json { Json }
import ./cows { Cow, herd_size }

pub const stall_count = 4

pub type Berth = Int where 0 <= it < herd_size

pub type Stalls { berths: [Berth; herd_size] }
  // Every cow has a berth of her own.
  claim every a in 0..herd_size {
    every b in 0..herd_size { a == b or @berths[a] != @berths[b] }
  }

pub Stalls is Json

// The cows begin in the order of their names.
pub fn Stalls.new() -> Stalls { Stalls { berths: [0, 1, 2, 3, 4, 5, 6, 7] } }

pub fn Stalls.berth(self, cow: Cow) -> Berth { @berths[Int(cow)] }

pub fn Stalls.are_shared(self, a: Cow, b: Cow) -> Bool { a != b and @berth(a) / 2 == @berth(b) / 2 }

pub fn Stalls.cows_in(self, stall: Int) -> List<Cow> {
  // The cows who are shown in one stall are the ones whose bond grows.
  claim every cow in result {
    every other: Cow {
      @are_shared(cow, other) == (other != cow and result.has(other))
    }
  }

  claim every cow: Cow {
    result.has(cow) == (2 * stall <= @berth(cow) <= 2 * stall + 1)
  }

  Cow.all.filter(cow => @berth(cow) / 2 == stall).sorted_by(cow => @berth(cow))
}

// Moves `guest` in with `host`. The cow who was there takes the guest's old berth.
pub fn Stalls.pair(edit self, host: Cow, guest: Cow) {
  claim host == guest or @are_shared(host, guest)

  // It parts no pair that has neither of them in it.
  claim every a: Cow {
    every b: Cow {
      if old @are_shared(a, b) and a != host and a != guest and b != host and b != guest {
        @are_shared(a, b)
      }
    }
  }

  if host == guest { return }
  beside = if @berth(host) % 2 == 0 { @berth(host) + 1 } else { @berth(host) - 1 }
  if @berths.find(beside) is some(displaced) { @berths[displaced] = @berths[Int(guest)] }
  @berths[Int(guest)] = beside
}

pub proof fn a_stall_holds_only_two(stalls: Stalls, cow: Cow, a: Cow, b: Cow) {
  claim if stalls.are_shared(cow, a) and stalls.are_shared(cow, b) { a == b }
}

test "pairing two cows puts their old stallmates together, and leaves the rest" {
  var stalls = Stalls()
  stalls.pair(:bramble, :ember)
  expect stalls.cows_in(0) == [:ember, :bramble]
  expect stalls.cows_in(1) == [:custard, :duchess]
  expect stalls.cows_in(2) == [:agnes, :fig]
  expect stalls.cows_in(3) == [:gertie, :hazel]
}

test "pairing a cow with herself or her stallmate changes nothing" {
  var stalls = Stalls()
  stalls.pair(:agnes, each(Cow.agnes, Cow.bramble))
  expect stalls == Stalls()
}

test "saved stalls are refused if two cows have one berth" {
  expect json.try_decode<Stalls>(`{"berths":[0,1,2,3,4,5,6,7]}`) == Stalls()
  expect json.try_decode<Stalls>(`{"berths":[0,0,2,3,4,5,6,7]}`) is none
}
