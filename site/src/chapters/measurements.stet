import fields
import extra/data_table
import ../desk
import ../face { Face, Feature }

type Millimeters = Decimal(1)

data Row { feature: Text, average: Millimeters, original: Millimeters, drawn: Millimeters }
Row is fields.Fields

fn row_for(feature: Feature, drawing: Face) -> Row {
  Row {
    feature: feature.label,
    average: Millimeters.units(desk.average.of(feature)),
    original: Millimeters.units(desk.subject.face.of(feature)),
    drawn: Millimeters.units(drawing.of(feature)),
  }
}

pub view Measurements(drawing: Face) {
  live rows = Feature.all.map(feature => row_for(feature, drawing))
  live columns = [
    data_table.column("feature", "Feature"),
    data_table.column("average", "Average", numeric: true),
    data_table.column("original", "Original", numeric: true),
    data_table.column("drawn", "Drawn", numeric: true),
  ]
  live table = data_table.table(@rows, row => row.feature, @columns)

  <data_table.Table table={@table} label="Measurements in millimeters" cards={false}/>
}
