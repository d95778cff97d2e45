import random
import ./plans { Plan }
import ./reasons { Reason }

fn random_path(edit rng: random.Rng, names: [Str]) -> Text {
  List.filled_by(1 + rng.below(3), _ => names[rng.below(names.size)]).join("/")
}

fn plain_path(edit rng: random.Rng) -> Text { "/{random_path(edit rng, ["a", "ab", "c"])}" }

fn odd_path(edit rng: random.Rng) -> Text {
  start = if rng.below(2) == 0 { "/" } else { "" }
  end = if rng.below(8) == 0 { "/" } else { "" }
  "{start}{random_path(edit rng, ["a", "a", "ab", "ab", "c", "c", "..", "."])}{end}"
}

fn random_plan(edit rng: random.Rng, store: Store) -> Plan fails Reason {
  path = plain_path(edit rng)
  match rng.below(7) {
    0 => plans.add_with_parents(store, path, :folder)
    1 => plans.add_with_parents(store, path, :file([]))
    2 => plans.add_with_parents(store, path, :link(odd_path(edit rng)))
    3 | 4 => plans.remove_tree(store, path)
    else => plans.rename(store, path, plain_path(edit rng))
  }
}

test "as a tree changes, a watchlist finds just the paths that a look at each would" (seed: Int) {
  var rng = random.new(seed), store = Store.new()
  var watchlist =
    Watchlist.new(max_paths_without_index: rng.below(3), calls_before_reindexing: rng.below(3))
  var watched = Set<Text>()
  most = 1 + rng.below(20)
  for _ in 0..200 {
    path = if rng.below(2) == 0 { odd_path(edit rng) } else { plain_path(edit rng) }
    watchlist.add(path)
    watched.add(path)
    if watched.size > most {
      spent = copy watched.key_at(rng.below(watched.size))
      watchlist.remove(spent)
      watched.swap_remove(spent)
    }

    plan = random_plan(edit rng, store) catch _ { continue }
    if store.refusal(plan.effect) is not none { continue }
    watchlist.observe(store, plan.effect, plans.touched_by(store, plan.effect))
    store.apply(plan.effect)

    for _ in 0..rng.below(8) {
      place = plain_path(edit rng)
      landing: Landing = if rng.below(2) == 0 { :named([place]) } else { :deleted(place) }
      expected = watched.keys().filter(other => matching.path_matches(store, other, landing))
      expect watchlist.matches(store, landing).sorted() == expected.sorted()
    }
  }

  // Nothing is kept for a path that's no longer watched.
  for path in watched { watchlist.remove(path) }
  expect watchlist.unindexed.is_empty()
    and watchlist.indexed.is_empty()
    and watchlist.index.is_empty()
}
