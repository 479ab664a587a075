// Changes to the details of a field that's already in the farm.
part of editing

spec fn differs_only_in(now: Field, was: Field, entered: [Detail]) -> Bool {
  now.id == was.id
    and identical(now.yields, was.yields)
    and identical(now.dashes, was.dashes)
    and (entered.has(:name) or now.name == was.name)
    and (entered.has(:crop) or now.crop == was.crop)
    and (entered.has(:location) or now.location == was.location)
    and (entered.has(:acres) or now.acres == was.acres)
    and (entered.has(:guarantee) or now.guarantee == was.guarantee)
    and (entered.has(:price) or now.price == was.price)
    and (entered.has(:premium) or now.premium == was.premium)
    and (entered.has(:land) or now.land == was.land)
}

// Takes just the details that were entered, since the rest may be out of date.
pub fn set_details(edit farm: Farm, id: Id, details: Details, entered: [Detail]) {
  // No other field changes, and this one keeps its id, its yields, its dashes and its other
  // details.
  claim if succeeds {
    every other: Field {
      other.id == id
        or fields_of(farm.outline).count_of(other) == fields_of(old farm.outline).count_of(other)
    }
  }

  claim if succeeds and with_id(old farm.outline, id).first() is some(:field(was)) {
    any now in fields_of(farm.outline) { now.id == id and differs_only_in(now, was, entered) }
  }

  given = details.to_field(id)
  change_field(edit farm, id, field => {
    if entered.has(:name) { field.name = given.name }
    if entered.has(:crop) { field.crop = given.crop }
    if entered.has(:location) { field.location = given.location }
    if entered.has(:acres) { field.acres = given.acres }
    if entered.has(:guarantee) { field.guarantee = given.guarantee }
    if entered.has(:price) { field.price = given.price }
    if entered.has(:premium) { field.premium = given.premium }
    if entered.has(:land) { field.land = given.land }
  })
}
