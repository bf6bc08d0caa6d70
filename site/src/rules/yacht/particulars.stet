// Changing her name and her terms.
part of yacht

import ../refusal { Refusal }
import ../statement { Heading }
import ../terms { Terms, highest_fuel_price }

fn heading_at(position: Size, past: [Heading], name: Str, model: Str) -> Heading {
  past.get(position) else Heading { name, model }
}

// The heading of the statement at this position. One that's still to be signed has her present
// name.
pub fn Yacht.heading_of(self, statement: Size) -> Heading {
  claim if statement >= @statements.size { result == Heading { name: @name, model: @model } }

  heading_at(statement, @past_headings, @name, @model)
}

pub fn Yacht.rename(edit self, name: Str, model: Str) {
  claim identical(self, Yacht { ..old self, name, model, past_headings: @past_headings })

  @past_headings.grow_by(@statements.size - @past_headings.size, Heading {
    name: @name,
    model: @model,
  })

  (@name, @model) = (name, model)
}

// The prices and the inventory that a crew left with are the ones that they're judged by.
pub fn Yacht.set_terms(edit self, terms: Terms) {
  require terms.is_next_id_free()
  claim fails
    == ((old self).is_on_charter()
      or terms.repeats_a_name(old @terms)
      or (terms.fuel_price > 10 and terms.fuel_price != old @terms.fuel_price))
  claim if fails { identical(self, old self) } else { identical(self, Yacht { ..old self, terms }) }

  if @is_on_charter() { fail Refusal.on_charter }
  if terms.repeats_a_name(@terms) { fail Refusal.same_name }
  if terms.fuel_price > highest_fuel_price and terms.fuel_price != @terms.fuel_price {
    fail Refusal.dear_fuel
  }

  @terms = terms
}
