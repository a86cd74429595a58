// What a rename, a merge or a deletion has to keep, in the terms of the claims on `apply`. None of
// this runs.
part of changes

spec fn is_rename_or_merge(change: Change) -> Bool {
  change is :put_blend(some(_), _, _)
    | :put_ingredient(some(_), _)
    | :put_other_name(_, some(_), _)
    | :merge(_, _)
}

// Whether `now` is what became of the material. Only a merge moves any.
spec fn becomes(was: Material, now: Material, change: Change) -> Bool {
  (:ingredient(at), :merge(from, into)) = (was, change) else return now == was
  kept = if at == from { into } else { at }
  now is :ingredient(position) and position == if kept > from { kept - 1 } else { kept }
}

// A name that meant a material has given way to one that means what became of it.
spec fn means_the_same(before: Book, after: Book, change: Change, was: Name, now: Name) -> Bool {
  every material: Material {
    every moved: Material {
      if has_name(before, material, was.key) and becomes(material, moved, change) {
        has_name(after, moved, now.key)
      }
    }
  }
}

// Every line, row and member is where it was, with the same figures, and its name `follows` from
// its last.
spec fn keeps_rows(before: Book, after: Book, follows: fn(Name, Name) -> Bool) -> Bool {
  pairs_up(before.recipes, after.recipes, (was, now) => keeps_doses(was, now, follows))
    and pairs_up(before.blends, after.blends, (was, now) => keeps_shares(was, now, follows))
    and pairs_up(before.markets, after.markets, (was, now) => keeps_rules(was, now, follows))
    and pairs_up(before.groups, after.groups, (was, now) => keeps_members(was, now, follows))
}

spec fn keeps_doses(before: Recipe, after: Recipe, follows: fn(Name, Name) -> Bool) -> Bool {
  pairs_up(before.lines, after.lines, (was, now) => {
    was.percent == now.percent and follows(was.name, now.name)
  })
}

spec fn keeps_shares(before: Blend, after: Blend, follows: fn(Name, Name) -> Bool) -> Bool {
  pairs_up(before.lines, after.lines, (was, now) => {
    was.share == now.share and follows(was.name, now.name)
  })
}

spec fn keeps_rules(before: Market, after: Market, follows: fn(Name, Name) -> Bool) -> Bool {
  pairs_up(before.rules, after.rules, (was, now) => {
    was.limit == now.limit
      and was.label_name == now.label_name
      and was.only_for == now.only_for
      and was.list_above == now.list_above
      and follows(was.name, now.name)
  })
}

spec fn keeps_members(before: Group, after: Group, follows: fn(Name, Name) -> Bool) -> Bool {
  pairs_up(before.members, after.members, (was, now) => {
    was.counts_as == now.counts_as and follows(was.name, now.name)
  })
}

spec fn pairs_up<T: Exact>(before: [T], after: [T], agree: fn(T, T) -> Bool) -> Bool {
  before.size == after.size and every at in 0..before.size { agree(before[at], after[at]) }
}

spec fn all_rows_and_members(book: Book, holds: fn(Name) -> Bool) -> Bool {
  (every market in book.markets {
    every rule in market.rules { holds(rule.name) }
  })
    and every group in book.groups {
      every member in group.members { holds(member.name) }
    }
}

// If the name was an ingredient's, that ingredient is still there, and still has the name.
spec fn keeps_its_ingredient(before: Book, after: Book, name: Name) -> Bool {
  every was in before.ingredients {
    if was.has_key(name.key) {
      any now in after.ingredients { now.name == was.name and now.has_key(name.key) }
    }
  }
}
