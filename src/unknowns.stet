// The rows and members that a market's checks pass over, because their names are unknown.
import ./catalogs { Catalog }
import ./markets { Market }

// Says how many there are and where to look, if there are any.
pub fn warning(catalog: Catalog, market: Market) -> Text? {
  var count = market.rules.count(rule => catalog.is_unknown(rule.name)), places = List<Text>()
  if count > 0 { places.push("4 Markets") }

  limited = group_keys_in(catalog, market)
  var groups = List<Text>()
  for group in catalog.book.groups {
    if not limited.has(group.name.key) { continue }
    members = group.members.count(member => catalog.is_unknown(member.name))
    if members > 0 { groups.push(group.name.written) }
    count += members
  }

  if count == 0 { return none }
  if not groups.is_empty() { places.push("6 Groups ({groups.join(", ")})") }
  "{count.with_noun("unknown name", "unknown names")}: see {places.join(" and ")}"
}

// The keys of the groups that the market has a row for.
fn group_keys_in(catalog: Catalog, market: Market) -> Set<Text> {
  var keys = Set<Text>()
  for rule in market.rules {
    if catalog.is_group(rule.name) { _ = keys.add(rule.name.key) }
  }

  keys
}
