// Every bidder in the sale.
import fields
import icons { Icon }
import extra/data_table
import ../../src/bidders
import ./bidder_forms { NewBidderDialog }
import ./layout { Shell }

data BidderRow { id: Text, name: Text, short_name: Text }

BidderRow is fields.Fields

view BiddersScreen() at "/bidders" in Shell {
  live everyone = await Server.bidders.list()
  live rows = @everyone.map(bidder => BidderRow {
    id: bidder.id,
    name: bidder.firm.name,
    short_name: bidder.firm.short_name,
  })

  live columns = [
    data_table.column("name", "Bidder"),
    data_table.column("short_name", "Short name"),
  ]
  live table = data_table.table(@rows, row => row.id, @columns, default_sort: "name")
  var is_adding = false

  <title>"Bidders"</title>
  <header>
    <hgroup><h1>"Bidders"</h1><p>"Only the deal team sees this list."</p></hgroup>
    <button class="primary" on.click={@is_adding = true}>
      <Icon name={icons.plus}/>"Add a bidder"
    </button>
  </header>
  <data_table.Table table={@table} label="Bidders" empty="No bidders have been added yet.">
    view cell(row, field) {
      match field {
        "name" => <a class="row-link" href="/bidders/{row.id}">{row.name}</a>
        else => "{@table.cell_text(row, field)}"
      }
    }
  </data_table.Table>
  if @table.page_count > 1 { <data_table.Footer table={@table}/> }
  if @is_adding { <NewBidderDialog on.close={@is_adding = false}/> }
}
