// The details that a catalog names, and the values that it gives each of them for any vehicle.
import ./fit { Name }

// Each Name has the text that it's shown as. The vehicles are the values of `fit.vehicle`.
pub data Names {
  details: Map<Name, Text> = Map.of_pairs([(fit.vehicle, "Vehicle")]),
  values: Map<Name, Map<Name, Text>> = Map(),
}

// "Something else" can outlast its detail, which is then shown in its plain form.
pub fn Names.of(self, detail: Name) -> Text { @details.get(detail) else Text(detail) }

pub fn Names.of_value(self, detail: Name, value: Name) -> Text {
  @values[detail].get(value) else panic("only the catalog's own values are shown")
}
