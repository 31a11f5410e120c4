// Shares an amount among places by weight, to the cent.
import ./money { Money }
import ./places { Place }

// The part of an amount that falls to one place, and the weight that earned it.
pub data Portion { place: Place, weight: Int, amount: Money }

// Places come in the order of their first items, which decides a tie for an odd cent. No weight may
// be negative, and one has to be positive.
pub fn split<T: Copy>(
  amount: Money,
  items: [T],
  place_of: fn(T) -> Place,
  weight_of: fn(T) -> Int,
) -> List<Portion> {
  claim result.sum(portion => portion.amount.units) == amount.units

  // Each of the items' places has one portion, and no other place has any.
  claim result.all_distinct(portion => portion.place)
  claim every item in items {
    any portion in result { portion.place == place_of(item) }
  }

  claim every portion in result {
    any item in items { portion.place == place_of(item) }
  }

  // Each portion is less than a cent from its exact fraction.
  spec whole = items.sum(weight_of)
  claim every portion in result {
    portion.weight == items.filter(item => place_of(item) == portion.place).sum(weight_of)
      and (portion.amount.units * whole - amount.units * portion.weight).abs() < whole
  }

  by_place = items.group_by(place_of)
  groups = by_place.entry_list()
  weights = groups.map(group => group.value.sum(weight_of))
  proof sum_by_groups(items, place_of, by_place, weight_of)
  prove weights.sum() == whole
  prove every i, group in groups {
    weights[i] == items.filter(item => place_of(item) == group.key).sum(weight_of)
  }

  amounts = amount.split_by_weights(weights) else panic("some place has weight")
  List.filled_by(groups.size, i => Portion {
    place: groups[i].key,
    weight: weights[i],
    amount: amounts[i],
  })
}
