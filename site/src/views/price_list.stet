// One place's prices, for every age.
import fields
import extra/data_table
import ../rules/money { euros, short_euros }
import ../rules/prices { Band, Item, Rate, price, sells }
import ../rules/trail { Place }

data Listed { title: Text, item: Item }
Listed is fields.Fields

const sellers: List<Place> = Place.all.filter(place => Item.all.any(item => sells(place, item)))

var place = Place.gamsblick

fn band_column(band: Band) -> data_table.Column {
  data_table.column(band.name, "{band.label} {band.ages}", numeric: true, has_data: false)
}

pub view PriceList() {
  live rows =
    Item.all.filter(item => sells(@place, item)).map(item => Listed { title: item.title, item })
  live columns = [data_table.column("title", "Item", sortable: false)] + Band.all.map(band_column)
  live table = data_table.table(@rows, row => row.title, @columns)
  live fees = Band.all.map(band => "{band.label.lower_ascii()} {short_euros(band.fee)}")

  <section class="card stack price-list">
    <header class="row">
      <hgroup>
        <h2>"The price list"</h2>
        <p>"Beds and dishes tend to cost more high up, but a package costs the same everywhere."</p>
      </hgroup>
      <select class="end" aria-label="Place" value={edit @place}>
        for seller in sellers { <option value={seller.name}>{seller.title}</option> }
      </select>
    </header>
    <data_table.Table
      table={@table}
      label="Prices at {@place.title}"
      cards={false}
      class="pin-first"
    >
      view cell(row, field) {
        if Band.from_name(field) is some(band) {
          <Price item={row.item} band={band}/>
        } else {
          "{row.title}"
        }
      }
    </data_table.Table>
    <p class="muted">"A year in the club: {@fees.join(", ")}."</p>
  </section>
}

view Price(item: Item, band: Band) {
  live as_guest = price(@place, item, Rate { band, is_member: false })
  live as_member = price(@place, item, Rate { band, is_member: true })

  if @as_guest == 0 { "free" } else { "{euros(@as_guest)}" }
  if @as_member < @as_guest {
    <br/><small class="success">"members {euros(@as_member)}"</small>
  }
}
