// What a person enters about a field, apart from its yields. A form, a row of the grid and a row of
// a CSV file are all read as this.
import csv
import fields
import ./field { Acres, Field, Id, Name, Price, Rate, Year, Yield }

pub data Details {
  name: Name,
  crop: Name,
  location: Name,
  acres: Acres,
  guarantee: Yield,
  price: Price,
  premium: Rate,
}

pub Details is csv.Csv { name as "field" }
pub Details is fields.Fields

pub fn Details.to_field(self, id: Id, take yields: Map<Year, Yield>) -> Field {
  claim result.id == id and identical(result.yields, yields)

  Field {
    id,
    name: @name.trim(),
    crop: @crop.trim(),
    location: @location.trim(),
    acres: @acres,
    guarantee: @guarantee,
    price: @price,
    premium: @premium,
    yields,
  }
}

pub fn Details.from_field(field: Field) -> Details {
  Details {
    name: field.name,
    crop: field.crop,
    location: field.location,
    acres: field.acres,
    guarantee: field.guarantee,
    price: field.price,
    premium: field.premium,
  }
}
