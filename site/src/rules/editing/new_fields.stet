// Adding a field, on land of its own or as another crop, and the dashes that it starts with.
part of editing

// Whether a field has no yields or dashes yet, and an id that no field of the farm has.
spec fn is_new(added: Field, farm: Farm) -> Bool {
  added.yields.is_empty()
    and added.dashes.is_empty()
    and every field in fields_of(farm.outline) { field.id != added.id }
}

spec fn shares_land(other: Field, added: Field) -> Bool {
  other.id != added.id and added.land is not none and land_key(other) == land_key(added)
}

// Whether an added field has a dash in a year if it shares its land and nothing else was grown
// there, and is blank otherwise.
spec fn starts_right(fields: [Field], added: Field, year: Year) -> Bool {
  is_unfarmed = (any other in fields { shares_land(other, added) })
    and every other in fields { not shares_land(other, added) or other.entry(year) is :dash }
  every now in fields {
    now.id != added.id or now.entry(year) == if is_unfarmed { :dash } else { :blank }
  }
}

// A blank would be insured, so the field gets a dash for each year when its land wasn't farmed.
pub fn add_field(edit farm: Farm, added: Field, parent: Id, before: Id? = none) {
  claim if succeeds {
    any now in fields_of(farm.outline) {
      identical(now, Field { ..added, dashes: now.dashes })
        and is_permutation(fields_of(farm.outline), fields_of(old farm.outline) + [now])
    }
  }

  claim if succeeds and is_new(added, old farm) {
    every year in farm.years { starts_right(fields_of(farm.outline), added, year) }
  }

  dashes = added.dashes.union(unfarmed_years(farm.fields(), added, farm.years))
  insert(edit farm, :field(Field { ..added, dashes }), parent, before: before)
}

// Adds another crop to a field's land. If that field has no Land yet, it takes the new one's.
pub fn add_crop(edit farm: Farm, id: Id, added: Field) {
  // It adds just that field, and changes no other but the one that it was asked about.
  claim if succeeds {
    any now in fields_of(farm.outline) {
      identical(now, Field { ..added, dashes: now.dashes }) and every other: Field {
        other.id == id
          or fields_of(farm.outline).count_of(other)
            == fields_of(old farm.outline).count_of(other) + [now].count_of(other)
      }
    }
  }

  claim if succeeds and is_new(added, old farm) {
    every year in farm.years { starts_right(fields_of(farm.outline), added, year) }
  }

  change_field(edit farm, id, field => if field.land is none { field.land = added.land })
  prove if is_new(added, old farm) { is_new(added, farm) }

  // It goes just after the first field with its crop and location, or else at the farm's end.
  alike = farm.fields()
      .first_where(field => Trait.all.all(kind => kind.group_key(field) == kind.group_key(added)))
    else return add_field(edit farm, added, farm.outline.id())
  parent = find(farm.outline, nearest_branch(farm, alike.id)) else fail gone()
  at = parent.children().find_where(child => child.id() == alike.id) else fail gone()
  add_field(edit farm, added, parent.id(), before: parent.children().get(at + 1)?.id())
}
