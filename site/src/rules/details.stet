// What a person enters about a field, apart from its yields. A form, a row of the grid and a row of
// a CSV file are all read as this.
import csv
import fields
import unicode
import ./field { Acres, Field, Id, Name, Price, Rate, Yield }

pub data Details {
  name: Name,
  crop: Name,
  location: Name,
  acres: Acres,
  guarantee: Yield,
  price: Price,
  premium: Rate,
  land: Text = "",
}

pub Details is csv.Csv { name as "field" }
pub Details is fields.Fields

// One of those, named as it is in Details.
pub type Detail = name | crop | location | acres | guarantee | price | premium | land

pub fn Details.to_field(self, id: Id) -> Field {
  claim result.id == id and result.yields.is_empty() and result.dashes.is_empty()

  Field {
    id,
    name: @name.trim(),
    crop: @crop.trim(),
    location: @location.trim(),
    acres: @acres,
    guarantee: @guarantee,
    price: @price,
    premium: @premium,
    land: Name.of(unicode.trim(@land)),
  }
}

pub fn Details.from_field(field: Field) -> Details {
  Details {
    name: field.name,
    crop: field.crop,
    location: field.location,
    acres: field.acres,
    guarantee: field.guarantee,
    price: field.price,
    premium: field.premium,
    land: field.land else "",
  }
}
