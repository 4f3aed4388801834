// Finds what one file repeats of another. A file may say the same thing twice and mean it, so each
// thing counts as many times as any one file has it.

// Two items say the same thing if their `gist` is equal.
pub trait Repeatable {
  type Gist: Key + Copy + Owned
  gist(self) -> Self.Gist
  file(self) -> Text
}

pub spec fn times<T: Repeatable>(items: [T], like: T) -> Int {
  items.count(each => each.gist() == like.gist())
}

// How often the file that `like` came in has it.
pub spec fn times_in_its_file<T: Repeatable>(items: [T], like: T) -> Int {
  items.count(each => each.gist() == like.gist() and each.file() == like.file())
}

// A real second one is kept: an item counts at least as often as any one file has it.
pub spec fn keeps_each<T: Repeatable>(counted: [T], given: [T]) -> Bool {
  every item in given { times(counted, item) >= times_in_its_file(given, item) }
}

// One that's sent again isn't a second one: some one file has it as often as it counts.
pub spec fn doubles_none<T: Repeatable>(counted: [T], given: [T]) -> Bool {
  every item in counted {
    any like in given {
      like.gist() == item.gist() and times(counted, item) <= times_in_its_file(given, like)
    }
  }
}

pub proof fn order_is_ignored<T: Repeatable>(counted: [T], sorted: [T], given: [T]) {
  require is_permutation(sorted, given), keeps_each(counted, sorted), doubles_none(counted, sorted)
  claim keeps_each(counted, given) and doubles_none(counted, given)
}

pub spec fn keeps_order<T: Repeatable + Equal>(counted: [T], given: [T]) -> Bool {
  every j in 0..counted.size {
    every i in 0..j {
      any later in 0..given.size {
        given[later] == counted[j] and given[..later].has(counted[i])
      }
    }
  }
}

// Returns the items that count, and the repeats. Of those that are the same, the earlier count.
pub fn separate<T: Repeatable + Equal + Copy + Owned>(take given: List<T>) -> (List<T>, List<T>) {
  claim is_permutation(result.0 + result.1, old given)
  claim keeps_each(result.0, old given)
  claim doubles_none(result.0, old given)
  claim keeps_order(result.0, old given)

  // Most slips have one request, and this spares them the maps.
  if given.size < 2 { return (given, []) }

  var counted = List<T>(), repeats = List<T>()
  var times_counted = Map<T.Gist, Int>(), times_in_file = Map<(T.Gist, Text), Int>()
  for at, item in take given {
    spec done = (old given)[..at]

    invariant is_permutation(counted + repeats, done)
    invariant every like: T {
      (times_counted.get(like.gist()) else 0) == times(counted, like)
    }

    invariant every like: T {
      (times_in_file.get((like.gist(), like.file())) else 0) == times_in_its_file(done, like)
    }

    invariant every like: T { times(counted, like) >= times_in_its_file(done, like) }
    invariant doubles_none(counted, done)
    invariant keeps_order(counted, done)

    gist = item.gist()
    edit in_file = times_in_file.get_or_insert((gist, item.file()), 0)
    edit in_all = times_counted.get_or_insert(gist, 0)
    in_file += 1
    if in_file > in_all {
      in_all += 1
      counted.push(item)
    } else {
      repeats.push(item)
    }
  }

  (counted, repeats)
}
