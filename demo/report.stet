// Compares the grounds, and lays the results out as text.

import ./ground { Ground }
import ./soil { layers }

// The layer whose temperature is reported, which is about 50 m down.
pub const deep_layer = 23

const places_per_degree = 7

// The temperature of the deep layer and the metres thawed are means over the columns. The error is
// the root mean square of each cell's difference in temperature from the reference.
pub data Summary { deep: F64, thawed: F64, error: F64 }

pub data Row { year: Int, reference: Summary, nearest: Summary, stochastic: Summary }

pub fn summarize(ground: Ground, reference: Ground) -> Summary {
  require ground.columns == reference.columns

  var deep = 0.0, thawed = 0.0, squares = 0.0
  for index in 0..ground.columns {
    (column, exact) = (ground.column(index), reference.column(index))
    deep += soil.temperature(column[deep_layer])
    thawed += soil.thawed_metres(column)
    for layer, heat in column {
      squares += (soil.temperature(heat) - soil.temperature(exact[layer])).powi(2)
    }
  }

  count = F64(ground.columns)
  Summary {
    deep: deep / count,
    thawed: thawed / count,
    error: (squares / count / F64(layers)).sqrt(),
  }
}

pub fn table_text(rows: [Row]) -> Text {
  deep_title = "°C at {soil.depth[deep_layer].to_fixed(0)} m"
  var lines: List<Text> = [
    "      {deep_title.pad_end(27)}{"metres thawed".pad_end(27)}RMS error, °C",
    "year  double nearest stochastic  double nearest stochastic  nearest stochastic",
  ]

  for Row { year, reference, nearest, stochastic } in rows {
    deep = cell(reference.deep, 8) + cell(nearest.deep, 8) + cell(stochastic.deep, 11)
    thawed = cell(reference.thawed, 8) + cell(nearest.thawed, 8) + cell(stochastic.thawed, 11)
    lines.push(
      "{"{year}".pad_start(4)}{deep}{thawed}{cell(nearest.error, 9)}{cell(stochastic.error, 11)}"
    )
  }

  lines.join("\n")
}

fn cell(x: F64, width: Int) -> Text { x.to_fixed(2).pad_start(width) }

// Draws how far the deep layer has warmed since the first row. The scale goes from 0 to the
// surface's total warming, and further if a mark needs it.
pub fn chart_text(rows: [Row]) -> Text {
  require not rows.is_empty()

  places = rows.map(row => [
    place_of(row.reference.deep - rows[0].reference.deep),
    place_of(row.nearest.deep - rows[0].nearest.deep),
    place_of(row.stochastic.deep - rows[0].stochastic.deep),
  ])

  var coldest = 0, warmest = place_of(soil.total_warming).ceil_div(places_per_degree)
  for row_places in places {
    for place in row_places {
      coldest = min(coldest, place.floor_div(places_per_degree))
      warmest = max(warmest, place.ceil_div(places_per_degree))
    }
  }

  var axis = ""
  for degrees in coldest..=warmest { axis.add("{degrees} °C".pad_end(places_per_degree)) }
  var lines: List<Text> = [
    "Warming at {soil.depth[deep_layer].to_fixed(0)} m: d is double, n nearest, s stochastic, and * where they meet.",
    "year  {axis.trim_end()}",
  ]

  for index, row in rows {
    var marks = List.filled((warmest - coldest) * places_per_degree + 1, " ")
    for ground, letter in ["d", "n", "s"] {
      at = places[index][ground] - coldest * places_per_degree
      marks[at] = if marks[at] == " " { letter } else { "*" }
    }

    lines.push("{"{row.year}".pad_start(4)} |{marks.join("").trim_end()}")
  }

  lines.join("\n")
}

// Returns how many characters to the right of 0 °C a warming is drawn.
fn place_of(warming: F64) -> Int {
  (warming * F64(places_per_degree)).round().to_int() else panic("a ground that ran is finite")
}
