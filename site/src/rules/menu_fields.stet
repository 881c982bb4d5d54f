// Finds a field in a menu's JSON that reading it would skip, such as a misspelt price.
// `json.decode_strict` would too, but it also refuses a null list and a price of 900.0.
import json

// The fields that an object may have, by the name of the field that it's in.
table known_fields(holder: Str) -> List<Str> {
  ""                  => ["dishes"]
  "dishes"            => ["name", "base_price", "groups", "clauses"]
  "groups"            => ["id", "name", "limits", "pricing", "priced_by", "options"]
  "limits" or "limit" => ["least", "most"]
  "pricing"           => ["cheapest_free"]
  "options"           => ["id", "name", "price", "special_prices", "not_sold_with", "is_sold_out", "up_to"]
  "special_prices"    => ["partner", "price"]
  "clauses"           => ["subjects", "demand", "is_on"]
  "demand"            => ["one_of", "none_of", "limit"]
  else                => []
}

// Returns the name of the first such field, at any depth.
pub fn unknown_field(node: json.Node, holder: Str = "") -> Text? {
  match node.value() {
    :list(items) => for item in items {
      if unknown_field(item, holder) is some(name) { return name }
    }
    :object(members) => for member in members {
      if not known_fields(holder).has(member.name) { return member.name }
      if unknown_field(member.value, member.name) is some(name) { return name }
    }
    else => {}
  }

  none
}
